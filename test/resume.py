#!/usr/bin/env python3
# Stops the built program, $PROGRAM, and carries its rescue on, against the plain forum.
# Each case is run with and without session codes.
import os
import pathlib
import random
import re
import signal
import threading
import time

from helpers.forums import (
    NOTICE, TOPICS, Forum, add_other_views, check_all_saved, month_heading, page_named_by, posts_of, prose,
    saved_topics, topics_in, view_shown_by,
)
from helpers.sites import FINISHED, Response, check_side_by_side

UNBROKEN = 418  # The requests of a run that's never stopped.


def more_budget(site):
    assert len(saved_topics(site.run(budget=100))) == 82
    tables, pages = site.files("*.csv"), site.files("pages/*")
    run = site.resume(budget=100)
    assert not run.requests and site.files("*.csv") == tables and "budget ran out" in run.message

    os.rename(site.folder, f"{site.folder}-moved")
    site.folder += "-moved"
    run = site.resume(budget=200)
    assert len(run.requests) == 100 and "200 requests" in run.message and "100 requests" in run.message
    check_all_saved(site.resume())
    assert len(site.requests) <= UNBROKEN + 10 and pages.items() <= site.files("pages/*").items()
    run = site.resume()
    assert len(run.requests) <= 5 and FINISHED in run.message


def kills(site, budget):
    rng = random.Random(site.folder)
    for _ in range(10):
        target, how = len(site.requests) + rng.randrange(1, 50), rng.choice([signal.SIGKILL, signal.SIGINT])
        is_under_way, is_reached, is_sent = rng.random() < 0.5, threading.Event(), threading.Event()

        def alter(_, response):
            if len(site.requests) >= target:
                is_reached.set()
                if is_under_way:
                    is_sent.wait(10)
            return response

        site.alter = alter
        process = site.start("--resume", budget=budget)
        while not is_reached.wait(0.05) and process.poll() is None:
            pass
        time.sleep(rng.random() * 0.005)
        process.send_signal(how)
        is_sent.set()
        process.communicate()
        assert process.returncode in (0, -how, 128 + how), (site.folder, process.returncode)

    run = site.resume(budget=budget)
    assert len(site.requests) <= min(budget, UNBROKEN + 50)
    if budget > UNBROKEN + 50:
        check_all_saved(run)


def retry_after(site, is_killed, is_late):
    def alter(_, response):
        return Response(response.body, 200, {"Retry-After": 10}) if len(site.requests) == 50 else response

    site.alter = alter
    # The first 48 are a run of their own, so that a slow machine gets to the 50th in time.
    site.run(budget=48)
    process = site.start("--resume", *(() if is_killed else ("--time-limit", "5s")))
    site.wait_for_request(50)
    if is_killed:
        time.sleep(2)
        process.kill()
    process.communicate()
    if is_late:
        time.sleep(max(0, site.requests[49][1] + 11 - time.monotonic()))

    # The time limit would end the run before a pause that began afresh.
    run = site.resume(*(("--time-limit", "9s") if is_late else ()), budget=51)
    assert run.requests == ["/robots.txt"] and site.gap_after(49) >= 10


def crawl_delay(site):
    site.robots = "User-agent: *\nCrawl-delay: 2"
    site.run(budget=3)
    site.resume(budget=6)
    assert len(site.requests) == 6 and all(site.gap_after(at) >= 2 for at in range(5))


def later_counterexample(site):
    add_other_views(site)
    run = site.run(budget=300)
    assert "v is ignored" in run.report and len(run.wrong_aliases()) > 70

    run = site.resume()
    saved = {address: file for address, file in run.saved.items() if "/topic" in address}
    assert len(set(map(view_shown_by, saved))) == 600
    assert all(posts_of(view_shown_by(address)) in run.read(file) for address, file in saved.items())
    run.check_aliases()


def busy_spell(site, status):
    def alter(_, response):
        is_busy = len(site.requests) >= 100 and time.monotonic() - site.requests[99][1] < 25
        return Response(f"<p>{NOTICE}".encode(), status) if is_busy else response

    site.robots, site.alter = "User-agent: *\nDisallow: /topic?t=399", alter
    site.run("--time-limit", "10s")
    assert saved_topics(site.resume()) == set(range(399))
    assert not any(NOTICE.encode() in file for file in site.files("*/*").values())
    assert all(page_named_by(address) != ("/topic", 399) for address, _ in site.requests)


def second_chances(site):
    site.robots = "User-agent: *\nDisallow: /board?b=15"
    site.alter = lambda at, response: Response(b"", 500) if page_named_by(at) == ("/topic", 7) else response
    saved = topics_in(site.run(), "saved")
    assert len(saved) == 374

    del site.alter
    os.remove(f"{site.folder}/{saved[3]['detail']}")
    os.truncate(f"{site.folder}/{saved[4]['detail']}", 0)
    run = site.resume("--ignore-disallow")
    check_all_saved(run)
    assert len(run.requests) <= 40


def newly_disallowed(site):
    site.run(budget=100)
    site.robots = "User-agent: *\nDisallow: /topic"
    run = site.resume()
    assert not any(address.startswith("/topic") for address in run.requests)
    assert len(saved_topics(run)) == 82 and len(topics_in(run, "skipped")) == 318


def month_of(address):
    found = re.search(r"/calendar\?m=(\d+)", address)
    return found and int(found[1])


def more_patience(site):
    def alter(address, response):
        if address == "/":
            return Response(response.body + site.link("/calendar?m=0", "Calendar").encode())
        if (month := month_of(address)) is None:
            return response
        text = prose(("month", month), 40) if 60 <= month < 70 else "No events."
        heading = f"<h1>{month_heading(month)}</h1>"
        return Response(f"{heading}<p>{text}{site.link(f'/calendar?m={month + 1}', 'Next')}".encode())

    def months(run):
        assert "/calendar" in run.section("Abandoned patterns")
        return set(map(month_of, run.saved)) - {None}

    site.alter = alter
    run = site.run()
    assert len(saved_topics(run)) == TOPICS and max(months(run)) < 60
    run = site.resume()
    assert len(run.requests) <= 5 and max(months(run)) < 60
    run = site.resume("--patience", "100")
    assert len(run.requests) <= 200 and months(run) >= set(range(60, 70))


def refusals(site):
    def check_refused(words, *options, url=None):
        files, requests = site.files(), len(site.requests)
        process = site.start(*options, url=url)
        assert words in process.communicate()[1] and process.returncode == 2, words
        assert site.files() == files and len(site.requests) == requests, words

    site.run(budget=100)
    check_refused(site.url, "--resume", url=f"{site.url}board?b=0")
    check_refused(site.url, "--resume", url="http://127.0.0.1:9/")
    check_refused("--resume")

    site.alter = lambda _, it: Response(it.body, 200, {"Retry-After": 15}) if len(site.requests) == 110 else it
    process = site.start("--resume")
    site.wait_for_request(110)
    time.sleep(5)
    check_refused("another run", "--resume")
    check_all_saved(site.finish(process))

    with open(f"{site.folder}/rescue.record", "r+b") as record:
        record.seek(os.path.getsize(record.name) // 2)
        record.write(b"x" * 100)
    check_refused("damaged", "--resume")

    site.folder += "-other"
    os.mkdir(site.folder)
    pathlib.Path(site.folder, "notes.txt").write_text("Mine")
    check_refused("holds no rescue", "--resume")


CASES = [
    (more_budget,),
    *((kills, budget) for budget in (4000, 300)),
    *((retry_after, is_killed, is_late) for is_killed in (False, True) for is_late in (False, True)),
    (crawl_delay,),
    (later_counterexample,),
    *((busy_spell, status) for status in (200, 403, 500)),
    (second_chances,),
    (newly_disallowed,),
    (more_patience,),
    (refusals,),
]

check_side_by_side(Forum, CASES)
