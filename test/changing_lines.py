#!/usr/bin/env python3
# Runs the built program, $PROGRAM, against forums whose footers have lines or lists that
# change by themselves. Each has 400 topics and an endless calendar. SEED picks their words.
import calendar
import csv
import dataclasses
import http.server
import os
import random
import re
import subprocess
import threading
import time
import urllib.parse

SEED = os.environ.get("SEED", "0")
TOPICS = 400


def prose(seed, length):
    rng = random.Random(f"{SEED} {seed}")
    return " ".join("".join(rng.choices("bcdgklmnprst", k=6)) for _ in range(length))


def title(topic):
    return prose(f"title {topic}", 5)


def online(serial):
    rng = random.Random(f"{SEED} online {serial // 20}")
    names = ", ".join(rng.sample(prose("names", 40).split(), 3))
    return f"Users browsing this forum: {names} and {rng.randrange(2, 20)} guests"


def random_topic(serial):
    return "Random topic: " + title(random.Random(f"{SEED} random {serial}").randrange(TOPICS))


def clock(serial):
    return "It is now " + time.asctime(time.gmtime(serial))


def latest_posts(serial, link):
    ticks = range(serial // 20, serial // 20 - 5, -1)
    topics = [random.Random(f"{SEED} latest {tick}").randrange(TOPICS) for tick in ticks]
    return "Latest posts", [link(f"/topic?t={topic}", title(topic)) for topic in topics]


def random_topics(serial, link):
    topics = random.Random(f"{SEED} random {serial}").sample(range(TOPICS), 5)
    return "Random topics", [link(f"/topic?t={topic}", title(topic)) for topic in topics]


def online_now(serial, _link):
    ticks = range(serial // 20, serial // 20 - 4, -1)
    names = prose("names", 40).split()
    return "Online now", [random.Random(f"{SEED} online {tick}").choice(names) for tick in ticks]


@dataclasses.dataclass
class Forum:
    lines: list
    box: object = None  # Gives the heading and the entries of a list in the footer.
    has_sessions: bool = True
    has_short_topics: bool = False
    has_second_pages: bool = False
    has_views: bool = False  # Topics are linked with v=a and v=b, which differ from topic 200 on.
    events: range = range(0)

    def page_named_by(self, address):
        parts = urllib.parse.urlsplit(address)
        query = dict(urllib.parse.parse_qsl(parts.query))
        numbers = [int(query[name]) for name in ("f", "t", "start", "m") if name in query]
        if query.get("v") == "b" and numbers[0] >= 200:
            numbers.append("b")
        return (parts.path, *numbers)

    def blocks_of(self, page, link):
        match page:
            case ("/",):
                boards = [link(f"/board?f={f}&start=0", prose(f"board {f}", 2)) for f in range(4)]
                return ["Bee Forum"] + boards
            case ("/board", board, start):
                first = board * 100 + start
                views = ["&v=a", "&v=b"] if self.has_views else [""]
                topics = range(first, first + 25)
                links = [link(f"/topic?t={t}{view}", title(t)) for t in topics for view in views]
                return links + [link(f"/board?f={board}&start={start + 25}", "Next")] * (start < 75)
            case ("/topic", topic, *view):
                itself = [] if self.has_views else [link(f"/topic?t={topic}", "Link")]
                if self.has_second_pages and not view:
                    itself.append(link(f"/topic?t={topic}&start=10", "Next"))
                if self.has_short_topics:
                    return [prose(f"post {topic}", 5)] + itself
                return [title(topic)] + [prose((topic, view, n), 40) for n in range(3)] + itself
            case ("/calendar", m):
                return [
                    f"{calendar.month_name[m % 12 + 1]} {2027 + m // 12}",
                    prose(f"event {m}", 5) if m in self.events else "No events",
                    link(f"/calendar?m={m - 1}", "Earlier"),
                    link(f"/calendar?m={m + 1}", "Later"),
                ]

    def render(self, address, serial):
        sid = random.Random(f"{SEED} sid {serial}").randbytes(16).hex()

        def link(href, label):
            if self.has_sessions:
                href += f"{'&' if '?' in href else '?'}sid={sid}"
            return f'<a href="{href.replace("&", "&amp;")}">{label}</a>'

        blocks = [link("/", "Home"), link("/calendar?m=0", "Calendar")]
        blocks += self.blocks_of(self.page_named_by(address), link)
        blocks += [line(serial) for line in self.lines]
        page = "".join(f"<p>{block}</p>" for block in blocks)
        if self.box:
            heading, entries = self.box(serial, link)
            page += f"<h3>{heading}</h3><ul>{''.join(f'<li>{entry}</li>' for entry in entries)}</ul>"
        return f"{page}<p>Powered by a forum</p>".encode()


class Handler(http.server.BaseHTTPRequestHandler):
    def do_GET(self):
        is_page = self.path != "/robots.txt"
        body = server.forum.render(self.path, len(server.served)) if is_page else b""
        server.served.append((site + self.path, body))
        self.send_response(200 if is_page else 404)
        self.send_header("Content-Type", "text/html")
        self.end_headers()
        self.wfile.write(body)

    def log_message(self, *_):
        pass


def read(path, mode="r"):
    with open(path, mode, encoding=None if "b" in mode else "utf-8-sig") as file:
        return file.read()


class Run:
    """Runs the program, and checks what has to hold in every case."""

    def __init__(self, folder, forum, budget=4000):
        server.forum, server.served = forum, []
        options = ["--budget", str(budget), "--pause", "0s"]
        subprocess.run([os.environ["PROGRAM"], site + "/", folder, *options], check=True)
        self.requests = [forum.page_named_by(address) for address, _ in server.served]
        self.report = read(f"{folder}/report.txt")
        ending = f"after {len(self.requests):,} requests: nothing more was worth a request"
        assert ending in self.report, folder

        for row in csv.DictReader(read(f"{folder}/aliases.csv").splitlines()):
            assert forum.page_named_by(row["alias"]) == forum.page_named_by(row["saved_address"]), row

        first_bodies = dict(reversed(server.served))
        self.saved = set()
        for row in csv.DictReader(read(f"{folder}/addresses.csv").splitlines()):
            if row["status"] == "saved":
                assert read(f"{folder}/{row['detail']}", "rb") == first_bodies[row["address"]], row
                self.saved.add(forum.page_named_by(row["address"]))
        assert self.saved >= {("/topic", topic) for topic in range(TOPICS)}, folder
        assert sum(page[0] == "/board" for page in self.saved) == 16, folder

    def has_abandoned_calendar(self):
        return "  /calendar?" in self.report.partition("Other patterns")[0]

    def ignores_sid_in(self, route):
        return re.search(f"^  {route}\n(    .*\n)*    sid is ignored", self.report, re.MULTILINE)


def check_like_a_plain_forum(folder, lines, max_requests=800):
    run = Run(folder, Forum(lines))
    assert len(run.requests) <= max_requests, len(run.requests)
    assert run.ignores_sid_in("/topic") and run.ignores_sid_in("/board"), run.report
    assert run.has_abandoned_calendar(), run.report


server = http.server.HTTPServer(("127.0.0.1", int(os.environ["PORT"])), Handler)
threading.Thread(target=server.serve_forever, daemon=True).start()
site = f"http://127.0.0.1:{server.server_port}"

check_like_a_plain_forum("plain", [], max_requests=539)
check_like_a_plain_forum("online", [online])
check_like_a_plain_forum("random", [random_topic])
check_like_a_plain_forum("all", [online, random_topic, clock])

run = Run("no-sessions", Forum([online], has_sessions=False))
assert run.has_abandoned_calendar()
assert sum(page[0] == "/calendar" for page in run.requests) <= 150

Run("short-topics", Forum([random_topic], has_short_topics=True))

run = Run("events", Forum([online], events=range(-60, 0)))
assert run.saved >= {("/calendar", month) for month in range(-60, 0)}
assert run.has_abandoned_calendar()

run = Run("views", Forum([online], has_views=True))
assert run.saved >= {("/topic", topic, "b") for topic in range(200, TOPICS)}

run = Run("latest-posts", Forum([], latest_posts))
assert run.has_abandoned_calendar()
variants = run.report.partition("Variants of fetched pages")[2]
assert re.search(r"/topic\S*, differing only in sid\n +Fetched .*\n +Skipped ", variants), run.report

Run("random-topics", Forum([], random_topics))
Run("online-now", Forum([], online_now))
Run("tight", Forum([], latest_posts), budget=1500)

run = Run("second-pages", Forum([], latest_posts, has_second_pages=True))
assert run.saved >= {("/topic", topic, 10) for topic in range(TOPICS)}

run = Run("latest-events", Forum([], latest_posts, events=range(-60, 0)))
assert run.saved >= {("/calendar", month) for month in range(-60, 0)}

run = Run("latest-views", Forum([], latest_posts, has_views=True))
assert run.saved >= {("/topic", topic, "b") for topic in range(200, TOPICS)}
