#!/usr/bin/env python3
# Runs the built program, $PROGRAM, against forums with session codes and a "Latest posts" box, whose
# 400 topics each have an "Other view". Only the last 50 of those show other posts. DRAWS sets how
# many forums there are, and SEED the first one's number.
import os
import random

from helpers.forums import BOARDS, PER_BOARD, TOPICS, anchor, path_and_query, prose
from helpers.sites import Response, Site

SEED = int(os.environ.get("SEED", 0))
DRAWS = int(os.environ.get("DRAWS", 10))
FIRST_WITH_OTHER_POSTS = 350


class OtherViews(Site):
    gives_lengths = False

    def __init__(self, seed):
        self.rng = random.Random(seed)
        self.latest = [self.rng.randrange(TOPICS) for _ in range(5)]

    def page_named_by(self, address):
        path, query = path_and_query(address)
        number = int(query.get("t", query.get("b", 0)))
        return path, number, query.get("v") == "b" and number >= FIRST_WITH_OTHER_POSTS

    def alter(self, _, response):
        if len(self.requests) % 20 == 0:
            self.latest = [self.rng.randrange(TOPICS)] + self.latest[:-1]
        return response

    def page(self, address):
        sid = self.rng.randbytes(16).hex()

        def link(href, label):
            return anchor(href, label, sid)

        def topic_list(topics):
            items = (link(f"/topic?t={t}&v=a", prose(t, 5)) for t in topics)
            return "<ul>" + "".join(f"<li>{item}" for item in items) + "</ul>"

        match self.page_named_by(address):
            case ("/", _, _):
                own = "".join(f"<p>{link(f'/board?b={b}', prose(('board', b), 2))}" for b in range(BOARDS))
            case ("/board", b, _):
                own = topic_list(range(b * PER_BOARD, (b + 1) * PER_BOARD))
            case ("/topic", t, is_other):
                posts = "".join(f"<p>{prose((t, is_other, i), 40)}" for i in range(3))
                own = f"<h1>{prose(t, 5)}</h1>{posts}<p>{link(f'/topic?t={t}&v=b', 'Other view')}"
        return Response(f"{own}<h2>Latest posts</h2>{topic_list(self.latest)}".encode())


def is_saved_in_few_requests(seed):
    with OtherViews(seed).serving(f"draw-{seed}") as site:
        run = site.run()
    pages, wrong = sum(page[0] == "/topic" for page in run.saved_pages()), len(run.wrong_aliases())
    print(f"draw {seed}: {pages} topic pages and {wrong} wrong aliases, in {len(run.requests)} requests")
    return pages == 2 * TOPICS - FIRST_WITH_OTHER_POSTS and wrong == 0 and len(run.requests) <= 1500


failed = [seed for seed in range(SEED, SEED + DRAWS) if not is_saved_in_few_requests(seed)]
assert not failed, failed
