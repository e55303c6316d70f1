#!/usr/bin/env python3
# Runs the built program, $PROGRAM, against a forum of 400 topics on 16 boards, whose server
# misbehaves in a different way for each case. They run side by side, since some take real time.
import concurrent.futures
import csv
import dataclasses
import functools
import gzip
import http.server
import math
import os
import random
import subprocess
import threading
import time
import urllib.parse

BOARDS = 16
PER_BOARD = 25
TOPICS = BOARDS * PER_BOARD


@functools.cache
def prose(seed, length):
    rng = random.Random(str(seed))
    return " ".join("".join(rng.choices("bcdgklmnprst", k=6)) for _ in range(length))


def posts_of(topic):
    return "".join(f"<p>{prose((topic, i), 40)}" for i in range(3))


def page_named_by(address):
    parts = urllib.parse.urlsplit(address)
    query = dict(urllib.parse.parse_qsl(parts.query))
    return parts.path, int(query.get("t", query.get("b", 0)))


@dataclasses.dataclass
class Response:
    body: bytes
    status: int = 200
    headers: dict = dataclasses.field(default_factory=dict)


class Handler(http.server.BaseHTTPRequestHandler):
    def do_GET(self):
        forum = self.server.forum
        forum.requests.append((self.path, time.monotonic()))
        response = forum.respond(self.path)
        self.send_response(response.status)
        headers = {"Content-Type": "text/html", "Content-Length": len(response.body), **response.headers}
        for name, value in headers.items():
            self.send_header(name, value)
        self.end_headers()
        self.wfile.write(response.body)

    def log_message(self, *_):
        pass


class Forum:
    """Behaves well. Each case overrides `respond` or `topic_address`."""

    def __init__(self, has_session_codes=False):
        self.has_session_codes = has_session_codes
        self.requests = []

    def topic_address(self, topic):
        return f"/topic?t={topic}"

    def respond(self, address):
        sid = f"sid={os.urandom(16).hex()}"

        def coded(href):
            return f"{href}{'&amp;' if '?' in href else '?'}{sid}" if self.has_session_codes else href

        def links(targets):
            return "".join(f'<p><a href="{coded(href)}">{label}</a>' for href, label in targets)

        match page_named_by(address):
            case ("/", _):
                text = links((f"/board?b={b}", prose(("board", b), 2)) for b in range(BOARDS))
            case ("/board", b):
                topics = range(b * PER_BOARD, (b + 1) * PER_BOARD)
                text = links((self.topic_address(t), prose(t, 5)) for t in topics)
            case ("/topic", t):
                text = f"<h1>{prose(t, 5)}</h1>{posts_of(t)}"
            case _:
                return Response(b"", 404)
        return Response(text.encode())

    def salvage(self, folder, *options, budget=4000):
        with http.server.HTTPServer(("127.0.0.1", 0), Handler) as server:
            server.forum, self.host = self, f"127.0.0.1:{server.server_port}"
            threading.Thread(target=server.serve_forever, daemon=True).start()
            command = [os.environ["PROGRAM"], f"http://{self.host}/", folder, "--budget", str(budget)]
            done = subprocess.run([*command, "--pause", "0s", *options], capture_output=True, text=True)
            server.shutdown()
        assert done.returncode == 0, (folder, done.stderr)
        return Run(folder, done.stdout)

    def gap_after(self, position):
        return self.requests[position + 1][1] - self.requests[position][1]


class Run:
    def __init__(self, folder, message):
        self.folder, self.message = folder, message
        self.report = self.read("report.txt")
        self.rows = list(csv.DictReader(self.read("addresses.csv").splitlines()))
        self.aliases = list(csv.DictReader(self.read("aliases.csv").splitlines()))

    def read(self, name):
        with open(f"{self.folder}/{name}", encoding="utf-8-sig") as file:
            return file.read()

    def topics(self, *statuses):
        pages = ((page_named_by(row["address"]), row) for row in self.rows if row["status"] in statuses)
        return {number: row for (path, number), row in pages if path == "/topic"}

    def saved_topics(self):
        """Those whose files hold their posts."""
        return {t for t, row in self.topics("saved").items() if posts_of(t) in self.read(row["detail"])}

    def check_all_saved(self):
        assert len(self.saved_topics()) == TOPICS, (self.folder, len(self.saved_topics()))
        for row in self.aliases:
            assert page_named_by(row["alias"]) == page_named_by(row["saved_address"]), row


def check_good_day(has_session_codes):
    forum = Forum(has_session_codes)
    run = forum.salvage(f"good-{has_session_codes}")
    run.check_all_saved()
    assert len(forum.requests) == 418 and len(run.message.splitlines()) == 2
    assert "scheme" not in run.report


class Compressing(Forum):
    robots = None

    def respond(self, address):
        response = super().respond(address)
        if address == "/robots.txt" and self.robots:
            response = Response(self.robots)
        return Response(gzip.compress(response.body), response.status, {"Content-Encoding": "gzip"})


def check_compressed():
    Compressing().salvage("gzip").check_all_saved()
    forum = Compressing()
    forum.robots = b"User-agent: *\nCrawl-delay: 1\n"
    forum.salvage("gzip-delay", budget=5)
    assert len(forum.requests) == 5 and all(forum.gap_after(at) >= 1 for at in range(4))


class Breaking(Forum):
    broke_at = None

    def respond(self, address):
        response = super().respond(address)
        if address != "/board?b=0" or self.broke_at:
            return response
        self.broke_at = len(self.requests) - 1
        return Response(response.body[:50], 200, {"Retry-After": 10, "Content-Length": len(response.body)})


def check_broken_off():
    forum = Breaking()
    forum.salvage("broken-off").check_all_saved()
    assert forum.gap_after(forum.broke_at) >= 10


class LinkingByHttps(Forum):
    def topic_address(self, topic):
        return f"https://{self.host}/topic?t={topic}"


def check_other_scheme():
    forum = LinkingByHttps()
    run = forum.salvage("https-links")
    assert len(forum.requests) == 2 + BOARDS and len(run.topics("skipped")) == TOPICS
    hint = run.message.splitlines()[-1]
    assert "400 addresses" in hint and forum.topic_address(0) in hint and hint in run.report


NOTICE = "The board is too busy. Please try again in a few minutes."


class Busy(Forum):
    """From the 100th request, every address shows a notice, until one of the limits is reached."""

    def __init__(self, status, seconds=math.inf, most_requests=math.inf, has_session_codes=False):
        super().__init__(has_session_codes)
        self.status, self.seconds, self.most_requests = status, seconds, most_requests
        self.notices = 0

    def respond(self, address):
        has_begun = len(self.requests) >= 100
        if has_begun and self.notices < self.most_requests:
            if time.monotonic() - self.requests[99][1] < self.seconds:
                self.notices += 1
                return Response(f"<p>{NOTICE}".encode(), self.status)
        return super().respond(address)


def check_long_spell(status, has_session_codes):
    forum = Busy(status, seconds=20, has_session_codes=has_session_codes)
    forum.salvage(f"long-{status}-{has_session_codes}").check_all_saved()
    assert forum.notices <= 100


def check_short_spell(status):
    Busy(status, seconds=5, most_requests=10).salvage(f"short-{status}").check_all_saved()


def check_endless_spell():
    forum = Busy(200)
    run = forum.salvage("endless", "--time-limit", "20s")
    assert "the time limit was reached" in run.message
    assert "The site had stopped showing its pages" in run.report
    earlier = [page_named_by(address) for address, _ in forum.requests[:99]]
    fetched = {number for path, number in earlier if path == "/topic"}
    assert run.saved_topics() == fetched == run.topics("saved", "aliased").keys()
    assert len(run.topics("failed", "skipped")) == TOPICS - len(fetched)


class Private(Forum):
    def __init__(self, status):
        super().__init__()
        self.status = status

    def respond(self, address):
        path, number = page_named_by(address)
        if path == "/topic" and 100 <= number < 250:
            return Response(b"<p>You can't read this topic.", self.status)
        return super().respond(address)


def check_private_topics(status):
    forum = Private(status)
    run = forum.salvage(f"private-{status}")
    assert len(run.saved_topics()) == 250 and "nothing more was worth a request" in run.message
    assert len(forum.requests) <= 800 and forum.requests[-1][1] - forum.requests[0][1] < 60
    assert "stopped showing" not in run.report


CASES = [
    *((check_long_spell, status, codes) for status in (200, 403, 500) for codes in (False, True)),
    *((check_short_spell, status) for status in (200, 403)),
    (check_endless_spell,),
    *((check_private_topics, status) for status in (200, 403, 404)),
    *((check_good_day, codes) for codes in (False, True)),
    (check_compressed,),
    (check_broken_off,),
    (check_other_scheme,),
]


def check_side_by_side(cases):
    with concurrent.futures.ThreadPoolExecutor(len(cases)) as pool:
        for case in [pool.submit(*case) for case in cases]:
            case.result()


if __name__ == "__main__":
    check_side_by_side(CASES)
