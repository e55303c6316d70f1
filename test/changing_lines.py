#!/usr/bin/env python3
# Runs the built program, $PROGRAM, against forums whose footers have lines or lists that
# change by themselves. Each has 400 topics and an endless calendar. SEED picks their words.
import dataclasses
import os
import random
import re
import time

from helpers.forums import TOPICS, anchor, month_heading, path_and_query, prose
from helpers.sites import FINISHED, Response, Site

SEED = os.environ.get("SEED", "0")


def title(topic):
    return prose(f"{SEED} title {topic}", 5)


def online(serial):
    rng = random.Random(f"{SEED} online {serial // 20}")
    names = ", ".join(rng.sample(prose(f"{SEED} names", 40).split(), 3))
    return f"Users browsing this forum: {names} and {rng.randrange(2, 20)} guests"


def random_topic(serial):
    return "Random topic: " + title(random.Random(f"{SEED} random {serial}").randrange(TOPICS))


def clock(serial):
    return "It is now " + time.asctime(time.gmtime(serial))


def latest_posts(serial, link):
    ticks = range(serial // 20, serial // 20 - 5, -1)
    topics = [random.Random(f"{SEED} latest {tick}").randrange(TOPICS) for tick in ticks]
    return "Latest posts", [link(f"/topic?t={topic}", title(topic)) for topic in topics]


def random_topics(serial, link):
    topics = random.Random(f"{SEED} random {serial}").sample(range(TOPICS), 5)
    return "Random topics", [link(f"/topic?t={topic}", title(topic)) for topic in topics]


def online_now(serial, _link):
    ticks = range(serial // 20, serial // 20 - 4, -1)
    names = prose(f"{SEED} names", 40).split()
    return "Online now", [random.Random(f"{SEED} online {tick}").choice(names) for tick in ticks]


@dataclasses.dataclass
class Footers(Site):
    lines: list
    box: object = None  # Gives the heading and the entries of a list in the footer.
    has_session_codes: bool = True
    has_short_topics: bool = False
    has_second_pages: bool = False
    has_views: bool = False  # Topics are linked with v=a and v=b, which differ from topic 200 on.
    events: range = range(0)
    first_bodies: dict = dataclasses.field(default_factory=dict)
    gives_lengths = False

    def page_named_by(self, address):
        path, query = path_and_query(address)
        numbers = [int(query[name]) for name in ("f", "t", "start", "m") if name in query]
        if query.get("v") == "b" and numbers[0] >= 200:
            numbers.append("b")
        return (path, *numbers)

    def blocks_of(self, page, link):
        match page:
            case ("/",):
                boards = [link(f"/board?f={f}&start=0", prose(f"{SEED} board {f}", 2)) for f in range(4)]
                return ["Bee Forum"] + boards
            case ("/board", board, start):
                first = board * 100 + start
                views = ["&v=a", "&v=b"] if self.has_views else [""]
                topics = range(first, first + 25)
                links = [link(f"/topic?t={t}{view}", title(t)) for t in topics for view in views]
                return links + [link(f"/board?f={board}&start={start + 25}", "Next")] * (start < 75)
            case ("/topic", topic, *view):
                itself = [] if self.has_views else [link(f"/topic?t={topic}", "Link")]
                if self.has_second_pages and not view:
                    itself.append(link(f"/topic?t={topic}&start=10", "Next"))
                if self.has_short_topics:
                    return [prose(f"{SEED} post {topic}", 5)] + itself
                return [title(topic)] + [prose(f"{SEED} {topic, view, n}", 40) for n in range(3)] + itself
            case ("/calendar", m):
                return [
                    month_heading(m),
                    prose(f"{SEED} event {m}", 5) if m in self.events else "No events",
                    link(f"/calendar?m={m - 1}", "Earlier"),
                    link(f"/calendar?m={m + 1}", "Later"),
                ]

    def page(self, address):
        serial = len(self.requests) - 1
        sid = random.Random(f"{SEED} sid {serial}").randbytes(16).hex()

        def link(href, label):
            return anchor(href, label, sid if self.has_session_codes else None)

        blocks = [link("/", "Home"), link("/calendar?m=0", "Calendar")]
        blocks += self.blocks_of(self.page_named_by(address), link)
        blocks += [line(serial) for line in self.lines]
        page = "".join(f"<p>{block}</p>" for block in blocks)
        if self.box:
            heading, entries = self.box(serial, link)
            page += f"<h3>{heading}</h3><ul>{''.join(f'<li>{entry}</li>' for entry in entries)}</ul>"
        body = f"{page}<p>Powered by a forum</p>".encode()
        self.first_bodies.setdefault(self.origin + address, body)
        return Response(body)


def check(folder, forum, budget=4000):
    """Runs the program, and checks what has to hold in every case."""
    with forum.serving(folder):
        run = forum.run(budget=budget)
    assert f"after {len(run.requests):,} requests: {FINISHED}" in run.report, folder
    run.check_aliases()
    for address, file in run.saved.items():
        assert run.read_bytes(file) == forum.first_bodies[address], address
    assert run.saved_pages() >= {("/topic", topic) for topic in range(TOPICS)}, folder
    assert sum(page[0] == "/board" for page in run.saved_pages()) == 16, folder
    return run


def has_abandoned_calendar(run):
    return "  /calendar?" in run.section("Abandoned patterns")


def ignores_sid_in(run, route):
    return re.search(f"^  {route}\n(    .*\n)*    sid is ignored", run.report, re.MULTILINE)


def check_like_a_plain_forum(folder, lines, max_requests=800):
    run = check(folder, Footers(lines))
    assert len(run.requests) <= max_requests, len(run.requests)
    assert ignores_sid_in(run, "/topic") and ignores_sid_in(run, "/board"), run.report
    assert has_abandoned_calendar(run), run.report


check_like_a_plain_forum("plain", [], max_requests=539)
check_like_a_plain_forum("online", [online])
check_like_a_plain_forum("random", [random_topic])
check_like_a_plain_forum("all", [online, random_topic, clock])

run = check("no-sessions", Footers([online], has_session_codes=False))
assert has_abandoned_calendar(run)
assert sum(address.startswith("/calendar") for address in run.requests) <= 150

check("short-topics", Footers([random_topic], has_short_topics=True))

run = check("events", Footers([online], events=range(-60, 0)))
assert run.saved_pages() >= {("/calendar", month) for month in range(-60, 0)}
assert has_abandoned_calendar(run)

run = check("views", Footers([online], has_views=True))
assert run.saved_pages() >= {("/topic", topic, "b") for topic in range(200, TOPICS)}

run = check("latest-posts", Footers([], latest_posts))
assert has_abandoned_calendar(run)
variants = run.section("Variants of fetched pages")
assert re.search(r"/topic\S*, differing only in sid\n +Fetched .*\n +Skipped ", variants), run.report

check("random-topics", Footers([], random_topics))
check("online-now", Footers([], online_now))
check("tight", Footers([], latest_posts), budget=1500)

run = check("second-pages", Footers([], latest_posts, has_second_pages=True))
assert run.saved_pages() >= {("/topic", topic, 10) for topic in range(TOPICS)}

run = check("latest-events", Footers([], latest_posts, events=range(-60, 0)))
assert run.saved_pages() >= {("/calendar", month) for month in range(-60, 0)}

run = check("latest-views", Footers([], latest_posts, has_views=True))
assert run.saved_pages() >= {("/topic", topic, "b") for topic in range(200, TOPICS)}
