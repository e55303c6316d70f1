#!/usr/bin/env python3
# Runs the built program, $PROGRAM, against forums with session codes and a "Latest posts" box, whose
# 400 topics each have an "Other view". Only the last 50 of those show other posts. DRAWS sets how
# many forums there are, and SEED the first one's number.
import csv
import functools
import http.server
import os
import random
import subprocess
import threading
import urllib.parse

SEED = int(os.environ.get("SEED", 0))
DRAWS = int(os.environ.get("DRAWS", 10))
BOARDS = 16
PER_BOARD = 25
TOPICS = BOARDS * PER_BOARD
FIRST_WITH_OTHER_POSTS = 350


@functools.cache
def prose(seed, length):
    rng = random.Random(str(seed))
    return " ".join("".join(rng.choices("bcdgklmnprst", k=6)) for _ in range(length))


def page_named_by(address):
    parts = urllib.parse.urlsplit(address)
    query = dict(urllib.parse.parse_qsl(parts.query))
    number = int(query.get("t", query.get("b", 0)))
    return parts.path, number, query.get("v") == "b" and number >= FIRST_WITH_OTHER_POSTS


class Forum:
    def __init__(self, seed):
        self.rng = random.Random(seed)
        self.latest = [self.rng.randrange(TOPICS) for _ in range(5)]
        self.served = 0

    def count_request(self):
        self.served += 1
        if self.served % 20 == 0:
            self.latest = [self.rng.randrange(TOPICS)] + self.latest[:-1]

    def render(self, address):
        sid = self.rng.randbytes(16).hex()

        def link(href, label):
            return f'<a href="{href}&amp;sid={sid}">{label}</a>'

        def topic_list(topics):
            items = (link(f"/topic?t={t}&amp;v=a", prose(t, 5)) for t in topics)
            return "<ul>" + "".join(f"<li>{item}" for item in items) + "</ul>"

        match page_named_by(address):
            case ("/", _, _):
                own = "".join(f"<p>{link(f'/board?b={b}', prose(('board', b), 2))}" for b in range(BOARDS))
            case ("/board", b, _):
                own = topic_list(range(b * PER_BOARD, (b + 1) * PER_BOARD))
            case ("/topic", t, is_other):
                posts = "".join(f"<p>{prose((t, is_other, i), 40)}" for i in range(3))
                own = f"<h1>{prose(t, 5)}</h1>{posts}<p>{link(f'/topic?t={t}&amp;v=b', 'Other view')}"
        return f"{own}<h2>Latest posts</h2>{topic_list(self.latest)}".encode()


class Handler(http.server.BaseHTTPRequestHandler):
    def do_GET(self):
        is_page = self.path != "/robots.txt"
        body = server.forum.render(self.path) if is_page else b""
        server.forum.count_request()
        self.send_response(200 if is_page else 404)
        self.send_header("Content-Type", "text/html")
        self.end_headers()
        self.wfile.write(body)

    def log_message(self, *_):
        pass


def read_table(path):
    with open(path, encoding="utf-8-sig") as file:
        return list(csv.DictReader(file))


def is_saved_in_few_requests(seed):
    server.forum, folder = Forum(seed), f"draw-{seed}"
    command = [os.environ["PROGRAM"], site, folder, "--budget", "4000", "--pause", "0s"]
    subprocess.run(command, check=True, capture_output=True)
    rows = read_table(f"{folder}/addresses.csv")
    saved = {page_named_by(row["address"]) for row in rows if row["status"] == "saved"}
    pages = sum(page[0] == "/topic" for page in saved)
    aliases = read_table(f"{folder}/aliases.csv")
    wrong = sum(page_named_by(row["alias"]) != page_named_by(row["saved_address"]) for row in aliases)
    print(f"draw {seed}: {pages} topic pages and {wrong} wrong aliases, in {server.forum.served} requests")
    return pages == 2 * TOPICS - FIRST_WITH_OTHER_POSTS and wrong == 0 and server.forum.served <= 1500


server = http.server.HTTPServer(("127.0.0.1", int(os.environ["PORT"])), Handler)
threading.Thread(target=server.serve_forever, daemon=True).start()
site = f"http://127.0.0.1:{server.server_port}/"

failed = [seed for seed in range(SEED, SEED + DRAWS) if not is_saved_in_few_requests(seed)]
assert not failed, failed
