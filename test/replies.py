#!/usr/bin/env python3
# Runs the built program, $PROGRAM, against forums with session codes, "Last post" links and a link on
# each post, in which every fifth topic gains a post during the run. DRAWS sets how many forums there
# are, and SEED the first one's number.
import os
import random

from helpers.forums import TOPICS, prose
from helpers.long_topics import LongTopics, Style
from helpers.sites import check_side_by_side

SEED = int(os.environ.get("SEED", 39))
DRAWS = int(os.environ.get("DRAWS", 6))

STYLE = Style(
    board=lambda b: f"/board?b={b}",
    page=lambda t, page: f"/topic?t={t}" + f"&start={page * 10}" * (page > 0),
    post=lambda t, n, _: f"/topic?p={t * 100 + n}",
    last_post=lambda t, n: f"/topic?t={t}&p={t * 100 + n}",
    post_label="Post",
    has_page_numbers=True,
)


class GainingReplies(LongTopics):
    def page(self, address):
        if len(self.requests) == 250:
            for page in (page for pages in self.topic_pages[::5] for page in pages):
                text, links = self.pages[page]
                self.pages[page] = (f"{text}<p>{prose(('reply', page), 40)}", links)
        return super().page(address)


def draw(site, seed):
    rng = random.Random(seed)
    site.lay_out(STYLE, [min(int(1 / (1 - rng.random())), 60) for _ in range(TOPICS)])
    site.check_all_saved(site.resume())


CASES = [(draw, seed) for seed in range(SEED, SEED + DRAWS)]

check_side_by_side(GainingReplies, CASES, session_codes=[True], at_once=2)
