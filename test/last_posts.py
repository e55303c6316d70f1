#!/usr/bin/env python3
# Runs the built program, $PROGRAM, against forums whose boards link to each topic's first page and
# to its last post. Each has 400 topics on 520 pages, and an endless calendar. SEED picks which 46
# topics are long.
import calendar
import csv
import dataclasses
import functools
import http.server
import os
import random
import subprocess
import threading
import urllib.parse

SEED = os.environ.get("SEED", "0")
TOPICS = 400
LONG_TOPICS = 46
LATER_PAGES = 120


@functools.cache
def prose(seed, length):
    rng = random.Random(f"{SEED} {seed}")
    return " ".join("".join(rng.choices("bcdgklmnprst", k=6)) for _ in range(length))


@dataclasses.dataclass
class Forum:
    short_lead: int = 0  # This many topics come before any long one.
    is_last_post_first: bool = False
    has_post_links: bool = True

    def __post_init__(self):
        rng = random.Random(SEED)
        long_topics = rng.sample(range(self.short_lead, TOPICS), LONG_TOPICS)
        self.posts = [rng.randint(1, 10) for _ in range(TOPICS)]
        for topic in long_topics + rng.choices(long_topics, k=LATER_PAGES - LONG_TOPICS):
            self.posts[topic] += 10

    def topic_pages(self):
        return {("/viewtopic.php", t, start) for t in range(TOPICS) for start in range(0, self.posts[t], 10)}

    def blocks_of(self, page, link):
        match page:
            case ("/",):
                return ["Bee Forum"] + [link(f"/viewforum.php?f={f}", prose(f"board {f}", 2)) for f in range(4)]
            case ("/viewforum.php", board, start):
                blocks = []
                for t in range(board * 100 + start, board * 100 + start + 25):
                    first = link(topic_address(t), prose(f"title {t}", 5))
                    last = link(f"{topic_address(t)}&p={post_number(t, self.posts[t] - 1)}", "Last post")
                    blocks += [last, first] if self.is_last_post_first else [first, last]
                return blocks + [link(f"/viewforum.php?f={board}&start={start + 25}", "Next")] * (start < 75)
            case ("/viewtopic.php", t, start):
                blocks = [prose(f"title {t}", 5)]
                for position in range(start, min(start + 10, self.posts[t])):
                    post = post_number(t, position)
                    blocks += [link(f"/viewtopic.php?p={post}", "Post")] * self.has_post_links
                    blocks.append(prose(post, 30))
                later = range(10, self.posts[t], 10)
                return blocks + [link(f"{topic_address(t)}&start={at}", at // 10 + 1) for at in later]
            case ("/calendar.php", m):
                return [
                    f"{calendar.month_name[m % 12 + 1]} {2027 + m // 12}",
                    "No events",
                    link(f"/calendar.php?m={m - 1}", "Earlier"),
                    link(f"/calendar.php?m={m + 1}", "Later"),
                ]

    def render(self, address, serial):
        sid = random.Random(f"{SEED} sid {serial}").randbytes(16).hex()

        def link(href, label):
            href += f"{'&' if '?' in href else '?'}sid={sid}"
            return f'<a href="{href.replace("&", "&amp;")}">{label}</a>'

        blocks = [link("/", "Home"), link("/calendar.php?m=0", "Calendar")]
        blocks += self.blocks_of(page_named_by(address), link) + ["Powered by a forum"]
        return "".join(f"<p>{block}</p>" for block in blocks).encode()


def topic_address(topic):
    return f"/viewtopic.php?f={topic // 100}&t={topic}"


def post_number(topic, position):
    return (topic + 1) * 1000 + position


def page_named_by(address):
    parts = urllib.parse.urlsplit(address)
    query = {name: int(value) for name, value in urllib.parse.parse_qsl(parts.query) if name != "sid"}
    match parts.path:
        case "/viewtopic.php" if "p" in query:
            return parts.path, query["p"] // 1000 - 1, query["p"] % 1000 // 10 * 10
        case "/viewtopic.php":
            return parts.path, query["t"], query.get("start", 0)
        case "/viewforum.php":
            return parts.path, query["f"], query.get("start", 0)
    return parts.path, *query.values()


class Handler(http.server.BaseHTTPRequestHandler):
    def do_GET(self):
        is_page = self.path != "/robots.txt"
        server.served += 1
        self.send_response(200 if is_page else 404)
        self.send_header("Content-Type", "text/html")
        self.end_headers()
        if is_page:
            self.wfile.write(server.forum.render(self.path, server.served))

    def log_message(self, *_):
        pass


def read_table(path):
    with open(path, encoding="utf-8-sig") as file:
        return list(csv.DictReader(file))


def check(folder, forum, budget):
    """Every page of every topic is saved, and every alias leads to the page that it would show."""
    server.forum, server.served = forum, 0
    options = ["--budget", str(budget), "--pause", "0s"]
    subprocess.run([os.environ["PROGRAM"], site, folder, *options], check=True)
    rows = read_table(f"{folder}/addresses.csv")
    saved = {page_named_by(row["address"]) for row in rows if row["status"] == "saved"}
    assert saved >= forum.topic_pages(), (folder, forum.topic_pages() - saved)
    for row in read_table(f"{folder}/aliases.csv"):
        assert page_named_by(row["alias"]) == page_named_by(row["saved_address"]), row

    # It stops by itself after each topic's two links, the later pages, and some checks.
    assert server.served <= 2 * TOPICS + LATER_PAGES + 300, (folder, server.served)


server = http.server.HTTPServer(("127.0.0.1", int(os.environ["PORT"])), Handler)
threading.Thread(target=server.serve_forever, daemon=True).start()
site = f"http://127.0.0.1:{server.server_port}/"

check("tight", Forum(), budget=1064)
check("last-post-first", Forum(is_last_post_first=True), budget=1064)
check("spare", Forum(short_lead=30), budget=5000)
check("no-post-links", Forum(short_lead=30, has_post_links=False), budget=5000)
