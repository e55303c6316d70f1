#!/usr/bin/env python3
# Runs the built program, $PROGRAM, against a forum on the loopback address, in an empty folder.
# The forum has session codes, sort buttons, a clock, view counters and an endless calendar.
# TOPICS sets its size, and BOX how many links to random topics each page has.
import calendar
import collections
import os
import pathlib
import random
import time

from helpers.forums import anchor, path_and_query
from helpers.sites import Response, Site

TOPICS = int(os.environ.get("TOPICS", 300))
BOX = int(os.environ.get("BOX", 0))
BOARDS = 3
PER_PAGE = 25
THIS_MONTH = str(2027 * 12)
CRAWL_DELAY = 0.002
BUSY_REQUEST = 41  # In each run, this one gets a 503.
RETRY_AFTER = 3
WORDS = "honey queen hive swarm wax smoke frame brood drone nectar clover winter mite comb".split()

views = collections.Counter()


def bee_talk(seed, length):
    """Unlike the other forums' texts, these have the same few words in different orders."""
    return " ".join(random.Random(seed).choices(WORDS, k=length))


def has_second_page(topic):
    return topic % 10 == 0


def board_page(query):
    board, start = int(query["f"]), int(query.get("start", 0))
    topics = range(board, TOPICS, BOARDS)
    shown = list(topics[start : start + PER_PAGE])
    if query.get("sort") == "title":
        shown.sort(key=lambda topic: bee_talk(topic, 8))
    links = [(f"viewtopic.php?f={board}&t={topic}", bee_talk(topic, 8)) for topic in shown]
    links += [(f"viewforum.php?f={board}&start={start}&sort={by}", by) for by in ("title", "date")]
    if start + PER_PAGE < len(topics):
        links.append((f"viewforum.php?f={board}&start={start + PER_PAGE}", "Next"))
    return "", links


def topic_page(query):
    topic, start = int(query["t"]), int(query.get("start", 0))
    views[topic] += 1
    posts = "".join(f"<p>{bee_talk(f'{topic} {start + i}', 60)}" for i in range(3))
    links = [(f"posting.php?t={topic}", "Reply"), (f"viewtopic.php?t={topic}&start=0", "Top")]
    links.append((f"viewtopic.php?f={topic % BOARDS}&t={topic}", "Link"))
    if has_second_page(topic):
        links.append((f"viewtopic.php?t={topic}&start=10", "Next"))
    return f"<h1>{bee_talk(topic, 8)}</h1><p>Viewed {views[topic]} times{posts}", links


def calendar_page(query):
    at = int(query.get("m", THIS_MONTH))
    grid = calendar.HTMLCalendar().formatmonth(at // 12, at % 12 + 1)
    links = [(f"calendar.php?m={at - 1}", "Earlier"), (f"calendar.php?m={at + 1}", "Later")]
    return grid, links + [(f"day.php?m={at}&d={day}", day) for day in range(1, 29)]


PAGES = {
    "/": lambda _: ("Welcome", [(f"viewforum.php?f={i}", bee_talk(f"b{i}", 4)) for i in range(BOARDS)]),
    "/viewforum.php": board_page,
    "/viewtopic.php": topic_page,
    "/calendar.php": calendar_page,
    "/day.php": lambda q: (f"No events on {q['d']}/{int(q['m']) % 12 + 1}/{int(q['m']) // 12}", []),
    "/posting.php": lambda _: ("You have to log in.", []),
}


class TypicalForum(Site):
    robots, gives_lengths = f"User-agent: *\nCrawl-delay: {CRAWL_DELAY}\n", False

    def page_named_by(self, address):
        path, query = path_and_query(address)
        board = query.get("f") if path == "/viewforum.php" else None
        topic = query.get("t") if path == "/viewtopic.php" else None
        day = query.get("m", THIS_MONTH), query.get("d")
        return path, board, topic, query.get("start", "0"), day

    def page(self, address):
        if len(self.requests) == BUSY_REQUEST:
            # The body breaks off, and the header still has to be obeyed.
            return Response(b"Busy", 503, {"Retry-After": RETRY_AFTER, "Content-Length": 100})

        path, query = path_and_query(address)
        text, links = PAGES[path](query)
        for topic in random.Random(len(self.requests)).sample(range(TOPICS), BOX):
            links.append((f"viewtopic.php?f={topic % BOARDS}&t={topic}", bee_talk(topic, 8)))
        links += [("/", "Home"), ("calendar.php", "Calendar")]
        sid = os.urandom(16).hex()
        items = "".join(f"<li>{anchor(href, label, sid)}" for href, label in links)
        # The clock goes by requests, so that the run is the same on a slow machine.
        clock = time.asctime(time.gmtime(len(self.requests) // 60 * 60))
        return Response(f"<title>Bee Forum</title><p>It is {clock}</p>{text}<ul>{items}</ul>".encode())

    def salvage(self, budget, *options):
        """Checks what has to hold of any run."""
        self.requests.clear()
        run = self.run(*options, budget=budget)
        assert len(run.requests) <= budget
        for number in range(1, len(run.requests)):
            assert self.gap_after(number - 1) >= (RETRY_AFTER if number == BUSY_REQUEST else CRAWL_DELAY)
        assert all(os.path.getsize(f"{run.folder}/{file}") > 0 for file in run.saved.values())
        return run


def topic_pages(run):
    return {page[2:4] for page in run.saved_pages() if page[2]}


wanted = {(str(topic), "0") for topic in range(TOPICS)}
wanted |= {(str(topic), "10") for topic in range(TOPICS) if has_second_page(topic)}

with TypicalForum().serving("whole") as site:
    # With requests to spare, it saves every topic, and stops by itself.
    run = site.salvage(100 * TOPICS)
    assert topic_pages(run) == wanted
    assert len(run.requests) < (1.3 if BOX else 1.2) * len(wanted) + 350, len(run.requests)
    abandoned = run.section("Abandoned patterns")
    assert "/calendar.php" in abandoned and "/day.php" in abandoned
    run.check_aliases()

    # It's soon carried on, with nothing left to do, and its record is smaller than the rest of the folder.
    began = time.monotonic()
    assert topic_pages(site.salvage(100 * TOPICS, "--resume")) == wanted
    seconds = site.requests[0][1] - began
    assert len(site.requests) <= 5 and seconds < 120
    sizes = {path.name: path.stat().st_size for path in pathlib.Path("whole").rglob("*") if path.is_file()}
    record_size = sizes.pop("rescue.record")
    assert record_size < sum(sizes.values())
    print(f"Resumed in {seconds:.1f} s, from {record_size} bytes beside {sum(sizes.values())}")

if not BOX:
    # Texts can be added and dropped along the way, and every topic is still saved in the end.
    with TypicalForum().serving("picky") as site:
        early = topic_pages(site.salvage(TOPICS // 2, "--exclude", "posting", "--exclude", "start=10"))
        assert early and all(start == "0" for _, start in early)
        assert topic_pages(site.salvage(100 * TOPICS, "--resume", "--exclude", "/viewtopic")) == early
        assert topic_pages(site.salvage(100 * TOPICS, "--resume")) == wanted

    # With too few, most of them go to topics, although learning takes about a hundred.
    with TypicalForum().serving("tight") as site:
        assert len(topic_pages(site.salvage(300))) > 180
