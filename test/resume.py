#!/usr/bin/env python3
# Stops the built program, $PROGRAM, and carries its rescue on, against the forum of plain_forum.py.
# Each case is run with and without session codes.
import calendar
import contextlib
import csv
import http.server
import os
import pathlib
import random
import re
import signal
import subprocess
import sys
import threading
import time

from plain_forum import (
    NOTICE, TOPICS, Forum, Handler, Response, Run, check_side_by_side, page_named_by, posts_of, prose,
)

UNBROKEN = 418  # The requests of a run that's never stopped.


class Server(http.server.HTTPServer):
    def handle_error(self, *_):
        if not isinstance(sys.exc_info()[1], ConnectionError):  # A killed run hangs up.
            super().handle_error(*_)


class Site(Forum):
    """Stays up from one run to the next. `alter` may change each response."""

    robots = None

    def alter(self, address, response):
        return response

    def respond(self, address):
        is_robots = address == "/robots.txt" and self.robots
        response = Response(self.robots.encode()) if is_robots else super().respond(address)
        return self.alter(address, response)

    def link(self, href, label):
        sid = f"&amp;sid={os.urandom(16).hex()}" if self.has_session_codes else ""
        return f'<p><a href="{href}{sid}">{label}</a>'

    @contextlib.contextmanager
    def serving(self, folder):
        with Server(("127.0.0.1", 0), Handler) as server:
            server.forum, self.url = self, f"http://127.0.0.1:{server.server_port}/"
            self.folder = folder
            threading.Thread(target=server.serve_forever, daemon=True).start()
            try:
                yield self
            finally:
                server.shutdown()

    def start(self, *options, budget=4000, url=None):
        command = [os.environ["PROGRAM"], url or self.url, self.folder, "--budget", str(budget)]
        pipes = {"stdout": subprocess.PIPE, "stderr": subprocess.PIPE, "text": True}
        return subprocess.Popen([*command, "--pause", "0s", *options], **pipes)

    def run(self, *options, budget=4000):
        before = len(self.requests)
        run = self.finish(self.start(*options, budget=budget))
        run.requests = [address for address, _ in self.requests[before:]]
        return run

    def resume(self, *options, budget=4000):
        return self.run("--resume", *options, budget=budget)

    def finish(self, process):
        message, errors = process.communicate()
        assert process.returncode == 0, (self.folder, errors)
        run = Run(self.folder, message)
        check_tables(run)
        return run

    def files(self, pattern="**/*"):
        paths = pathlib.Path(self.folder).glob(pattern)
        return {str(p.relative_to(self.folder)): p.read_bytes() for p in paths if p.is_file()}

    def wait_for_request(self, number):
        deadline = time.monotonic() + 120
        while len(self.requests) < number:
            assert time.monotonic() < deadline, self.folder
            time.sleep(0.01)


def check_tables(run):
    assert len({row["address"] for row in run.rows}) == len(run.rows)
    saved = {row["address"]: row["detail"] for row in run.rows if row["status"] == "saved"}
    index = [(row["address"], row["file"]) for row in csv.DictReader(run.read("index.csv").splitlines())]
    assert sorted(row for row in index if row[1].startswith("pages/")) == sorted(saved.items())
    assert {f"pages/{name}" for name in os.listdir(f"{run.folder}/pages")} == set(saved.values())
    assert all(saved[row["saved_address"]] == row["file"] for row in run.aliases)


def more_budget(site):
    assert len(site.run(budget=100).saved_topics()) == 82
    tables, pages = site.files("*.csv"), site.files("pages/*")
    run = site.resume(budget=100)
    assert not run.requests and site.files("*.csv") == tables and "budget ran out" in run.message

    os.rename(site.folder, f"{site.folder}-moved")
    site.folder += "-moved"
    run = site.resume(budget=200)
    assert len(run.requests) == 100 and "200 requests" in run.message and "100 requests" in run.message
    site.resume().check_all_saved()
    assert len(site.requests) <= UNBROKEN + 10 and pages.items() <= site.files("pages/*").items()
    run = site.resume()
    assert len(run.requests) <= 5 and "nothing more was worth a request" in run.message


def kills(site, budget):
    rng = random.Random(site.folder)
    for _ in range(10):
        target, how = len(site.requests) + rng.randrange(1, 50), rng.choice([signal.SIGKILL, signal.SIGINT])
        is_under_way, is_reached, is_sent = rng.random() < 0.5, threading.Event(), threading.Event()

        def alter(_, response):
            if len(site.requests) >= target:
                is_reached.set()
                if is_under_way:
                    is_sent.wait(10)
            return response

        site.alter = alter
        process = site.start("--resume", budget=budget)
        while not is_reached.wait(0.05) and process.poll() is None:
            pass
        time.sleep(rng.random() * 0.005)
        process.send_signal(how)
        is_sent.set()
        process.communicate()
        assert process.returncode in (0, -how, 128 + how), (site.folder, process.returncode)

    run = site.resume(budget=budget)
    assert len(site.requests) <= min(budget, UNBROKEN + 50)
    if budget > UNBROKEN + 50:
        run.check_all_saved()


def retry_after(site, is_killed, is_late):
    def alter(_, response):
        return Response(response.body, 200, {"Retry-After": 10}) if len(site.requests) == 50 else response

    site.alter = alter
    # The first 48 are a run of their own, so that a slow machine gets to the 50th in time.
    site.run(budget=48)
    process = site.start("--resume", *(() if is_killed else ("--time-limit", "5s")))
    site.wait_for_request(50)
    if is_killed:
        time.sleep(2)
        process.kill()
    process.communicate()
    if is_late:
        time.sleep(max(0, site.requests[49][1] + 11 - time.monotonic()))

    # The time limit would end the run before a pause that began afresh.
    run = site.resume(*(("--time-limit", "9s") if is_late else ()), budget=51)
    assert run.requests == ["/robots.txt"] and site.gap_after(49) >= 10


def crawl_delay(site):
    site.robots = "User-agent: *\nCrawl-delay: 2"
    site.run(budget=3)
    site.resume(budget=6)
    assert len(site.requests) == 6 and all(site.gap_after(at) >= 2 for at in range(5))


def view_shown_by(address):
    _, topic = page_named_by(address)
    return (topic, "b") if "v=b" in address and topic >= 200 else topic


def later_counterexample(site):
    def alter(address, response):
        path, topic = page_named_by(address)
        if path != "/topic":
            return response
        other = site.link(f"/topic?t={topic}&amp;v=b", "Other view")
        return Response(f"<h1>{prose(topic, 5)}</h1>{posts_of(view_shown_by(address))}{other}".encode())

    site.topic_address, site.alter = lambda topic: f"/topic?t={topic}&amp;v=a", alter
    run = site.run(budget=300)
    wrong = [row for row in run.aliases if view_shown_by(row["alias"]) != view_shown_by(row["saved_address"])]
    assert "v is ignored" in run.report and len(wrong) > 70

    run = site.resume()
    saved = [row for row in run.rows if row["status"] == "saved" and "/topic" in row["address"]]
    assert len({view_shown_by(row["address"]) for row in saved}) == 600
    assert all(posts_of(view_shown_by(row["address"])) in run.read(row["detail"]) for row in saved)
    assert all(view_shown_by(row["alias"]) == view_shown_by(row["saved_address"]) for row in run.aliases)


def busy_spell(site, status):
    def alter(_, response):
        is_busy = len(site.requests) >= 100 and time.monotonic() - site.requests[99][1] < 25
        return Response(f"<p>{NOTICE}".encode(), status) if is_busy else response

    site.robots, site.alter = "User-agent: *\nDisallow: /topic?t=399", alter
    site.run("--time-limit", "10s")
    assert site.resume().saved_topics() == set(range(399))
    assert not any(NOTICE.encode() in file for file in site.files("*/*").values())
    assert all(page_named_by(address) != ("/topic", 399) for address, _ in site.requests)


def second_chances(site):
    site.robots = "User-agent: *\nDisallow: /board?b=15"
    site.alter = lambda at, response: Response(b"", 500) if page_named_by(at) == ("/topic", 7) else response
    saved = site.run().topics("saved")
    assert len(saved) == 374

    del site.alter
    os.remove(f"{site.folder}/{saved[3]['detail']}")
    os.truncate(f"{site.folder}/{saved[4]['detail']}", 0)
    run = site.resume("--ignore-disallow")
    run.check_all_saved()
    assert len(run.requests) <= 40


def newly_disallowed(site):
    site.run(budget=100)
    site.robots = "User-agent: *\nDisallow: /topic"
    run = site.resume()
    assert not any(address.startswith("/topic") for address in run.requests)
    assert len(run.saved_topics()) == 82 and len(run.topics("skipped")) == 318


def month_of(address):
    found = re.search(r"/calendar\?m=(\d+)", address)
    return found and int(found[1])


def more_patience(site):
    def alter(address, response):
        if address == "/":
            return Response(response.body + site.link("/calendar?m=0", "Calendar").encode())
        if (month := month_of(address)) is None:
            return response
        text = prose(("month", month), 40) if 60 <= month < 70 else "No events."
        heading = f"<h1>{calendar.month_name[month % 12 + 1]} {2027 + month // 12}</h1>"
        return Response(f"{heading}<p>{text}{site.link(f'/calendar?m={month + 1}', 'Next')}".encode())

    def months(run):
        assert "/calendar" in run.report.partition("Other patterns")[0]
        return {month_of(row["address"]) for row in run.rows if row["status"] == "saved"} - {None}

    site.alter = alter
    run = site.run()
    assert len(run.saved_topics()) == TOPICS and max(months(run)) < 60
    run = site.resume()
    assert len(run.requests) <= 5 and max(months(run)) < 60
    run = site.resume("--patience", "100")
    assert len(run.requests) <= 200 and months(run) >= set(range(60, 70))


def refusals(site):
    def check_refused(words, *options, url=None):
        files, requests = site.files(), len(site.requests)
        process = site.start(*options, url=url)
        assert words in process.communicate()[1] and process.returncode == 2, words
        assert site.files() == files and len(site.requests) == requests, words

    site.run(budget=100)
    check_refused(site.url, "--resume", url=f"{site.url}board?b=0")
    check_refused(site.url, "--resume", url="http://127.0.0.1:9/")
    check_refused("--resume")

    site.alter = lambda _, it: Response(it.body, 200, {"Retry-After": 15}) if len(site.requests) == 110 else it
    process = site.start("--resume")
    site.wait_for_request(110)
    time.sleep(5)
    check_refused("another run", "--resume")
    site.finish(process).check_all_saved()

    with open(f"{site.folder}/rescue.record", "r+b") as record:
        record.seek(os.path.getsize(record.name) // 2)
        record.write(b"x" * 100)
    check_refused("damaged", "--resume")

    site.folder += "-other"
    os.mkdir(site.folder)
    pathlib.Path(site.folder, "notes.txt").write_text("Mine")
    check_refused("holds no rescue", "--resume")


def check(has_session_codes, case, *arguments):
    folder = "-".join(map(str, [case.__name__, *arguments, has_session_codes]))
    with Site(has_session_codes).serving(folder) as site:
        case(site, *arguments)


CASES = [
    (more_budget,),
    *((kills, budget) for budget in (4000, 300)),
    *((retry_after, is_killed, is_late) for is_killed in (False, True) for is_late in (False, True)),
    (crawl_delay,),
    (later_counterexample,),
    *((busy_spell, status) for status in (200, 403, 500)),
    (second_chances,),
    (newly_disallowed,),
    (more_patience,),
    (refusals,),
]

if __name__ == "__main__":
    check_side_by_side([(check, codes, *case) for case in CASES for codes in (False, True)])
