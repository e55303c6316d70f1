#!/usr/bin/env python3
# Runs the built program, $PROGRAM, against forums of 400 topics on 16 boards, in which each post has
# a link to the page that it's on. Every fourth topic has a second page.
import os

import resume
from plain_forum import BOARDS, PER_BOARD, TOPICS, Response, check_side_by_side, prose
from redirects import FINISHED, without_code


def slug(topic):
    return prose(topic, 5).replace(" ", "-")


# The addresses of a board, of a topic's page, and of a post. N counts its topic's posts, and P all.
STYLES = {
    "smf": (
        lambda b: f"/index.php?board={b}.0",
        lambda t, page: f"/index.php?topic={t}.{page * 10}",
        lambda t, n, p: f"/index.php?topic={t}.msg{p}",
    ),
    "vbulletin": (
        lambda b: f"/board?b={b}",
        lambda t, page: f"/showthread.php?{t}-{slug(t)}" + "&page=2" * page,
        lambda t, n, p: f"/showthread.php?{t}-{slug(t)}&p={p}",
    ),
    "xenforo": (
        lambda b: f"/index.php?forums/board.{b}/",
        lambda t, page: f"/index.php?threads/{slug(t)}.{t}/" + "page-2" * page,
        lambda t, n, p: f"/index.php?threads/{slug(t)}.{t}/post-{p}",
    ),
    "yabb": (
        lambda b: f"/YaBB.pl?board={b}",
        lambda t, page: f"/YaBB.pl?num={t}/{page * 10}",
        lambda t, n, p: f"/YaBB.pl?num={t}/{n}",
    ),
}


class Site(resume.Site):
    """`pages` has each page's text and links, and `shown` the page that each address shows."""

    def lay_out(self, board_address, page_address, post_address, lengths):
        self.pages = {"/": ("", [(board_address(b), prose(("board", b), 2)) for b in range(BOARDS)])}
        for b in range(BOARDS):
            topics = range(b * PER_BOARD, (b + 1) * PER_BOARD)
            self.pages[board_address(b)] = ("", [(page_address(t, 0), prose(t, 5)) for t in topics])
        self.shown, serial = {}, 0
        for topic, length in enumerate(lengths):
            for page, start in enumerate(range(0, length, 10)):
                posts = range(start, min(start + 10, length))
                links = [(post_address(topic, n, serial + n), f"Reply {n}") for n in posts]
                self.shown.update((href, page_address(topic, page)) for href, _ in links)
                links += [(page_address(topic, page + 1), "Next")] * (start + 10 < length)
                text = "".join(f"<p>{prose((topic, n), 40)}" for n in posts)
                self.pages[page_address(topic, page)] = (f"<h1>{prose(topic, 5)}</h1>{text}", links)
            serial += length
        self.shown.update((address, address) for address in self.pages)

    def page_at(self, address):
        return self.shown.get(without_code(address).removeprefix(self.url[:-1]))

    def respond(self, address):
        if (page := self.page_at(address)) is None:
            return Response(b"", 404)
        text, links = self.pages[page]
        sid = f"&amp;sid={os.urandom(16).hex()}" * self.has_session_codes
        anchors = (f'<p><a href="{href.replace("&", "&amp;")}{sid}">{label}</a>' for href, label in links)
        return Response((text + "".join(anchors)).encode())

    def check_all_saved(self, run):
        saved = {self.page_at(row["address"]) for row in run.rows if row["status"] == "saved"}
        assert saved == self.pages.keys(), (self.folder, len(saved))
        wrong = [row for row in run.aliases if self.page_at(row["alias"]) != self.page_at(row["saved_address"])]
        assert not wrong, (self.folder, len(wrong), wrong[0])


def post_links(site, style, budget, most_requests):
    site.lay_out(*STYLES[style], [10 if topic % 4 else 20 for topic in range(TOPICS)])
    run = site.resume(budget=budget)
    site.check_all_saved(run)
    assert len(run.requests) <= most_requests and (budget == most_requests or FINISHED in run.message)


def check(has_session_codes, case, *arguments):
    with Site(has_session_codes).serving("-".join(map(str, [*arguments, has_session_codes]))) as site:
        case(site, *arguments)


CASES = [
    (post_links, "smf", 1000, 1000),
    (post_links, "vbulletin", 1000, 1000),
    (post_links, "vbulletin", 10000, 1500),
    (post_links, "xenforo", 1000, 1000),
    (post_links, "yabb", 10000, 6100),  # Every post's link is fetched, which is README.md's limit.
]

if __name__ == "__main__":
    check_side_by_side([(check, codes, *case) for case in CASES for codes in (False, True)])
