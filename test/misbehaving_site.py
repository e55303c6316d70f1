#!/usr/bin/env python3
# Runs the built program, $PROGRAM, against the plain forum, whose server misbehaves in a different way
# for each case but the first.
import gzip
import math
import time

from helpers.forums import BOARDS, NOTICE, TOPICS, Forum, check_all_saved, page_named_by, saved_topics, topics_in
from helpers.sites import FINISHED, Response, check_side_by_side


def good_day(site, has_session_codes):
    site.has_session_codes = has_session_codes
    run = site.run()
    check_all_saved(run)
    assert len(site.requests) == 418 and len(run.message.splitlines()) == 2
    assert "scheme" not in run.report


def compress(_, response):
    return Response(gzip.compress(response.body), response.status, {"Content-Encoding": "gzip"})


def compressed(site):
    site.alter = compress
    check_all_saved(site.run())


def compressed_delay(site):
    site.robots, site.alter = "User-agent: *\nCrawl-delay: 1\n", compress
    site.run(budget=5)
    assert len(site.requests) == 5 and all(site.gap_after(at) >= 1 for at in range(4))


def broken_off(site):
    broke_at = []

    def alter(address, response):
        if address != "/board?b=0" or broke_at:
            return response
        broke_at.append(len(site.requests) - 1)
        return Response(response.body[:50], 200, {"Retry-After": 10, "Content-Length": len(response.body)})

    site.alter = alter
    check_all_saved(site.run())
    assert site.gap_after(broke_at[0]) >= 10


def other_scheme(site):
    site.topic_address = lambda topic: f"{site.origin.replace('http', 'https')}/topic?t={topic}"
    run = site.run()
    assert len(site.requests) == 2 + BOARDS and len(topics_in(run, "skipped")) == TOPICS
    hint = run.message.splitlines()[-1]
    assert "400 addresses" in hint and site.topic_address(0) in hint and hint in run.report


def make_busy(site, status, seconds=math.inf, most_requests=math.inf):
    """From the 100th request, every address shows a notice, until one of the limits is reached."""

    def alter(_, response):
        has_begun = len(site.requests) >= 100
        if has_begun and site.notices < most_requests and time.monotonic() - site.requests[99][1] < seconds:
            site.notices += 1
            return Response(f"<p>{NOTICE}".encode(), status)
        return response

    site.notices, site.alter = 0, alter


def long_spell(site, status, has_session_codes):
    site.has_session_codes = has_session_codes
    make_busy(site, status, seconds=20)
    check_all_saved(site.run())
    assert site.notices <= 100


def short_spell(site, status):
    make_busy(site, status, seconds=5, most_requests=10)
    check_all_saved(site.run())


def endless_spell(site):
    make_busy(site, 200)
    run = site.run("--time-limit", "20s")
    assert "the time limit was reached" in run.message
    assert "The site had stopped showing its pages" in run.report
    fetched = {number for path, number in map(page_named_by, run.requests[:99]) if path == "/topic"}
    assert saved_topics(run) == fetched == topics_in(run, "saved", "aliased").keys()
    assert len(topics_in(run, "failed", "skipped")) == TOPICS - len(fetched)


def private_topics(site, status):
    def alter(address, response):
        path, number = page_named_by(address)
        is_private = path == "/topic" and 100 <= number < 250
        return Response(b"<p>You can't read this topic.", status) if is_private else response

    site.alter = alter
    run = site.run()
    assert len(saved_topics(run)) == 250 and FINISHED in run.message
    assert len(site.requests) <= 800 and site.requests[-1][1] - site.requests[0][1] < 60
    assert "stopped showing" not in run.report


CASES = [
    *((good_day, codes) for codes in (False, True)),
    (compressed,),
    (compressed_delay,),
    (broken_off,),
    (other_scheme,),
    *((long_spell, status, codes) for status in (200, 403, 500) for codes in (False, True)),
    *((short_spell, status) for status in (200, 403)),
    (endless_spell,),
    *((private_topics, status) for status in (200, 403, 404)),
]

check_side_by_side(Forum, CASES, session_codes=[False])
