#!/usr/bin/env python3
# Runs the built program, $PROGRAM, against forums with session codes, "Last post" links and a link on
# each post, in which every fifth topic gains a post during the run. DRAWS sets how many forums there
# are, and SEED the first one's number.
import concurrent.futures
import os
import random

import post_links
from plain_forum import BOARDS, PER_BOARD, TOPICS, prose

SEED = int(os.environ.get("SEED", 39))
DRAWS = int(os.environ.get("DRAWS", 6))


def page_address(topic, page):
    return f"/topic?t={topic}" + f"&start={page * 10}" * (page > 0)


class Site(post_links.Site):
    def __init__(self, seed):
        super().__init__(has_session_codes=True)
        rng = random.Random(seed)
        lengths = [min(int(1 / (1 - rng.random())), 60) for _ in range(TOPICS)]
        self.pages = {"/": ("", [(f"/board?b={b}", prose(("board", b), 2)) for b in range(BOARDS)])}
        self.pages.update((f"/board?b={b}", ("", [])) for b in range(BOARDS))
        self.shown, self.replied = {}, []
        for topic, length in enumerate(lengths):
            addresses = [page_address(topic, page) for page in range((length + 9) // 10)]
            last_post = f"/topic?t={topic}&p={topic * 100 + length - 1}"
            self.shown[last_post] = addresses[-1]
            board_links = self.pages[f"/board?b={topic // PER_BOARD}"][1]
            board_links += [(addresses[0], prose(topic, 5)), (last_post, "Last post")]
            for page, address in enumerate(addresses):
                posts = range(topic * 100 + page * 10, topic * 100 + min(page * 10 + 10, length))
                links = [(f"/topic?p={post}", "Post") for post in posts]
                self.shown.update((href, address) for href, _ in links)
                links += [(other, number + 1) for number, other in enumerate(addresses)]
                text = "".join(f"<p>{prose(('post', post), 40)}" for post in posts)
                self.pages[address] = (f"<h1>{prose(topic, 5)}</h1>{text}", links)
            self.replied += addresses * (topic % 5 == 0)
        self.shown.update((address, address) for address in self.pages)

    def respond(self, address):
        if len(self.requests) == 250:
            for page in self.replied:
                text, links = self.pages[page]
                self.pages[page] = (f"{text}<p>{prose(('reply', page), 40)}", links)
        return super().respond(address)


def check(seed):
    with Site(seed).serving(f"draw-{seed}") as site:
        site.check_all_saved(site.resume())


if __name__ == "__main__":
    with concurrent.futures.ThreadPoolExecutor(2) as pool:
        list(pool.map(check, range(SEED, SEED + DRAWS)))
