#!/usr/bin/env python3
# Runs the built program, $PROGRAM, against a forum on the loopback address, in an empty folder.
# The forum has session codes, sort buttons, a clock, view counters and an endless calendar.
# TOPICS sets its size, and BOX how many links to random topics each page has.
import calendar
import collections
import csv
import http.server
import os
import pathlib
import random
import subprocess
import threading
import time
import urllib.parse

TOPICS = int(os.environ.get("TOPICS", 300))
BOX = int(os.environ.get("BOX", 0))
BOARDS = 3
PER_PAGE = 25
THIS_MONTH = str(2027 * 12)
CRAWL_DELAY = 0.002
WORDS = "honey queen hive swarm wax smoke frame brood drone nectar clover winter mite comb".split()

requests = []  # When each one arrived, and the pause that the forum asked for after it.
views = collections.Counter()


def prose(seed, length):
    return " ".join(random.Random(seed).choices(WORDS, k=length))


def has_second_page(topic):
    return topic % 10 == 0


def board_page(query):
    board, start = int(query["f"]), int(query.get("start", 0))
    topics = range(board, TOPICS, BOARDS)
    shown = list(topics[start : start + PER_PAGE])
    if query.get("sort") == "title":
        shown.sort(key=lambda topic: prose(topic, 8))
    links = [(f"viewtopic.php?f={board}&t={topic}", prose(topic, 8)) for topic in shown]
    links += [(f"viewforum.php?f={board}&start={start}&sort={by}", by) for by in ("title", "date")]
    if start + PER_PAGE < len(topics):
        links.append((f"viewforum.php?f={board}&start={start + PER_PAGE}", "Next"))
    return "", links


def topic_page(query):
    topic, start = int(query["t"]), int(query.get("start", 0))
    views[topic] += 1
    posts = "".join(f"<p>{prose(f'{topic} {start + i}', 60)}" for i in range(3))
    links = [(f"posting.php?t={topic}", "Reply"), (f"viewtopic.php?t={topic}&start=0", "Top")]
    links.append((f"viewtopic.php?f={topic % BOARDS}&t={topic}", "Link"))
    if has_second_page(topic):
        links.append((f"viewtopic.php?t={topic}&start=10", "Next"))
    return f"<h1>{prose(topic, 8)}</h1><p>Viewed {views[topic]} times{posts}", links


def calendar_page(query):
    at = int(query.get("m", THIS_MONTH))
    grid = calendar.HTMLCalendar().formatmonth(at // 12, at % 12 + 1)
    links = [(f"calendar.php?m={at - 1}", "Earlier"), (f"calendar.php?m={at + 1}", "Later")]
    return grid, links + [(f"day.php?m={at}&d={day}", day) for day in range(1, 29)]


PAGES = {
    "/": lambda _: ("Welcome", [(f"viewforum.php?f={i}", prose(f"b{i}", 4)) for i in range(BOARDS)]),
    "/viewforum.php": board_page,
    "/viewtopic.php": topic_page,
    "/calendar.php": calendar_page,
    "/day.php": lambda q: (f"No events on {q['d']}/{int(q['m']) % 12 + 1}/{int(q['m']) // 12}", []),
    "/posting.php": lambda _: ("You have to log in.", []),
}


def render(path, query):
    text, links = PAGES[path](query)
    sid = os.urandom(16).hex()
    for topic in random.Random(len(requests)).sample(range(TOPICS), BOX):
        links.append((f"viewtopic.php?f={topic % BOARDS}&t={topic}", prose(topic, 8)))
    links += [("/?", "Home"), ("calendar.php?", "Calendar")]
    items = "".join(
        f'<li><a href="{href}{"" if href.endswith("?") else "&amp;"}sid={sid}">{label}</a>'
        for href, label in links
    )
    # The clock goes by requests, so that the run is the same on a slow machine.
    clock = time.asctime(time.gmtime(len(requests) // 60 * 60))
    return f"<title>Bee Forum</title><p>It is {clock}</p>{text}<ul>{items}</ul>"


class Forum(http.server.BaseHTTPRequestHandler):
    def do_GET(self):
        is_busy = len(requests) == 40
        requests.append((time.monotonic(), 3 if is_busy else CRAWL_DELAY))
        if is_busy:
            # The body breaks off, and the header still has to be obeyed.
            return self.reply(503, "Busy", {"Retry-After": "3", "Content-Length": "100"})
        path, _, query = self.path.partition("?")
        if path == "/robots.txt":
            return self.reply(200, f"User-agent: *\nCrawl-delay: {CRAWL_DELAY}\n", {})
        body = render(path, dict(urllib.parse.parse_qsl(query)))
        self.reply(200, body, {"Content-Type": "text/html"})

    def reply(self, status, body, headers):
        self.send_response(status)
        for name, value in headers.items():
            self.send_header(name, value)
        self.end_headers()
        self.wfile.write(body.encode())

    def log_message(self, *_):
        pass


def page_named_by(address):
    parts = urllib.parse.urlsplit(address)
    query = dict(urllib.parse.parse_qsl(parts.query))
    board = query.get("f") if parts.path == "/viewforum.php" else None
    topic = query.get("t") if parts.path == "/viewtopic.php" else None
    day = query.get("m", THIS_MONTH), query.get("d")
    return parts.path, board, topic, query.get("start", "0"), day


def read_table(path):
    with open(path, encoding="utf-8-sig") as file:
        return list(csv.DictReader(file))


def salvage(folder, budget, *options):
    """Checks what has to hold of any run, and returns the topics' pages that were saved."""
    requests.clear()
    command = [os.environ["PROGRAM"], site, folder, "--budget", str(budget), "--pause", "0s"]
    subprocess.run([*command, *options], check=True)
    assert len(requests) <= budget
    for (arrived, pause), (next_arrived, _) in zip(requests, requests[1:]):
        assert next_arrived - arrived >= pause

    rows = read_table(f"{folder}/addresses.csv")
    assert len({row["address"] for row in rows}) == len(rows)
    saved = {row["address"]: row["detail"] for row in rows if row["status"] == "saved"}
    assert all(os.path.getsize(f"{folder}/{file}") > 0 for file in saved.values())
    for row in read_table(f"{folder}/aliases.csv"):
        assert saved[row["saved_address"]] == row["file"]
    return {page[2:4] for page in map(page_named_by, saved) if page[2]}


server = http.server.HTTPServer(("127.0.0.1", int(os.environ["PORT"])), Forum)
threading.Thread(target=server.serve_forever, daemon=True).start()
site = f"http://127.0.0.1:{server.server_port}/"

wanted = {(str(topic), "0") for topic in range(TOPICS)}
wanted |= {(str(topic), "10") for topic in range(TOPICS) if has_second_page(topic)}

# With requests to spare, it saves every topic, and stops by itself.
assert salvage("whole", 100 * TOPICS) == wanted
assert len(requests) < (1.3 if BOX else 1.2) * len(wanted) + 350, len(requests)
with open("whole/report.txt") as report:
    abandoned = report.read().partition("Other patterns")[0]
assert "/calendar.php" in abandoned and "/day.php" in abandoned
for row in read_table("whole/aliases.csv"):
    assert page_named_by(row["alias"]) == page_named_by(row["saved_address"]), row

# It's soon carried on, with nothing left to do, and its record is smaller than the rest of the folder.
began = time.monotonic()
assert salvage("whole", 100 * TOPICS, "--resume") == wanted
assert len(requests) <= 5 and requests[0][0] - began < 120
sizes = {path.name: path.stat().st_size for path in pathlib.Path("whole").rglob("*") if path.is_file()}
record_size = sizes.pop("rescue.record")
assert record_size < sum(sizes.values())
print(f"Resumed in {requests[0][0] - began:.1f} s, from {record_size} bytes beside {sum(sizes.values())}")

# Texts can be added and dropped along the way, and every topic is still saved in the end.
if not BOX:
    early = salvage("picky", TOPICS // 2, "--exclude", "posting", "--exclude", "start=10")
    assert early and all(start == "0" for _, start in early)
    assert salvage("picky", 100 * TOPICS, "--resume", "--exclude", "/viewtopic") == early
    assert salvage("picky", 100 * TOPICS, "--resume") == wanted

# With too few, most of them go to topics, although learning takes about a hundred.
if not BOX:
    assert len(salvage("tight", 300)) > 180
