#!/usr/bin/env python3
# Runs the built program, $PROGRAM, against forums whose boards link to each topic's first page and
# to its last post. Each has 400 topics on 520 pages, and an endless calendar. SEED picks which 46
# topics are long.
import dataclasses
import os
import random

from helpers.forums import TOPICS, anchor, month_heading, path_and_query, prose
from helpers.sites import Response, Site

SEED = os.environ.get("SEED", "0")
LONG_TOPICS = 46
LATER_PAGES = 120


@dataclasses.dataclass
class LastPosts(Site):
    short_lead: int = 0  # This many topics come before any long one.
    is_last_post_first: bool = False
    has_post_links: bool = True
    gives_lengths = False

    def __post_init__(self):
        rng = random.Random(SEED)
        long_topics = rng.sample(range(self.short_lead, TOPICS), LONG_TOPICS)
        self.posts = [rng.randint(1, 10) for _ in range(TOPICS)]
        for topic in long_topics + rng.choices(long_topics, k=LATER_PAGES - LONG_TOPICS):
            self.posts[topic] += 10

    def topic_pages(self):
        return {("/viewtopic.php", t, start) for t in range(TOPICS) for start in range(0, self.posts[t], 10)}

    def page_named_by(self, address):
        path, query = path_and_query(address)
        numbers = {name: int(value) for name, value in query.items() if name != "sid"}
        match path:
            case "/viewtopic.php" if "p" in numbers:
                return path, numbers["p"] // 1000 - 1, numbers["p"] % 1000 // 10 * 10
            case "/viewtopic.php":
                return path, numbers["t"], numbers.get("start", 0)
            case "/viewforum.php":
                return path, numbers["f"], numbers.get("start", 0)
        return path, *numbers.values()

    def blocks_of(self, page, link):
        match page:
            case ("/",):
                return ["Bee Forum"] + [link(f"/viewforum.php?f={f}", prose(f"{SEED} board {f}", 2)) for f in range(4)]
            case ("/viewforum.php", board, start):
                blocks = []
                for t in range(board * 100 + start, board * 100 + start + 25):
                    first = link(topic_address(t), prose(f"{SEED} title {t}", 5))
                    last = link(f"{topic_address(t)}&p={post_number(t, self.posts[t] - 1)}", "Last post")
                    blocks += [last, first] if self.is_last_post_first else [first, last]
                return blocks + [link(f"/viewforum.php?f={board}&start={start + 25}", "Next")] * (start < 75)
            case ("/viewtopic.php", t, start):
                blocks = [prose(f"{SEED} title {t}", 5)]
                for position in range(start, min(start + 10, self.posts[t])):
                    post = post_number(t, position)
                    blocks += [link(f"/viewtopic.php?p={post}", "Post")] * self.has_post_links
                    blocks.append(prose(f"{SEED} {post}", 30))
                later = range(10, self.posts[t], 10)
                return blocks + [link(f"{topic_address(t)}&start={at}", at // 10 + 1) for at in later]
            case ("/calendar.php", m):
                return [
                    month_heading(m),
                    "No events",
                    link(f"/calendar.php?m={m - 1}", "Earlier"),
                    link(f"/calendar.php?m={m + 1}", "Later"),
                ]

    def page(self, address):
        sid = random.Random(f"{SEED} sid {len(self.requests)}").randbytes(16).hex()

        def link(href, label):
            return anchor(href, label, sid)

        blocks = [link("/", "Home"), link("/calendar.php?m=0", "Calendar")]
        blocks += self.blocks_of(self.page_named_by(address), link) + ["Powered by a forum"]
        return Response("".join(f"<p>{block}</p>" for block in blocks).encode())


def topic_address(topic):
    return f"/viewtopic.php?f={topic // 100}&t={topic}"


def post_number(topic, position):
    return (topic + 1) * 1000 + position


def check(folder, forum, budget):
    """Every page of every topic is saved, and every alias leads to the page that it would show."""
    with forum.serving(folder):
        run = forum.run(budget=budget)
    assert run.saved_pages() >= forum.topic_pages(), (folder, forum.topic_pages() - run.saved_pages())
    run.check_aliases()

    # It stops by itself after each topic's two links, the later pages, and some checks.
    assert len(run.requests) <= 2 * TOPICS + LATER_PAGES + 300, (folder, len(run.requests))


check("tight", LastPosts(), budget=1064)
check("last-post-first", LastPosts(is_last_post_first=True), budget=1064)
check("spare", LastPosts(short_lead=30), budget=5000)
check("no-post-links", LastPosts(short_lead=30, has_post_links=False), budget=5000)
