#!/usr/bin/env python3
# Runs the built program, $PROGRAM, against the plain forum, with its topics behind redirects.
import re

from helpers.forums import (
    PER_BOARD, TOPICS, Forum, month_heading, page_named_by, posts_of, prose, saved_topics, with_code, without_code,
)
from helpers.sites import FINISHED, Response, check_side_by_side


def redirect(site, address, status=302):
    return Response(b"", status, {"Location": with_code(address, site.new_code())})


MOVES = {
    "board": lambda t: (f"/topic?f={t // PER_BOARD}&t={t}", f"/topic?f=99&t={t}"),
    "order": lambda t: (f"/topic?t={t}&f={t // PER_BOARD}", f"/topic?f={t // PER_BOARD}&t={t}"),
    "title": lambda t: tuple(f"/t/{t}/{prose(t, 3).replace(' ', gap)}" for gap in "_-"),
}


def moved(site, how):
    old, new = ({MOVES[how](t)[side]: t for t in range(TOPICS)} for side in (0, 1))

    def alter(address, response):
        if (topic := old.get(without_code(address))) is not None:
            return redirect(site, MOVES[how](topic)[1], 301)
        if (topic := new.get(without_code(address))) is not None:
            return Response(f"<h1>{prose(topic, 5)}</h1>{posts_of(topic)}".encode())
        return response

    site.topic_address, site.alter = lambda topic: MOVES[how](topic)[0], alter
    run = site.resume()
    aliases = [row for row in run.aliases if without_code(row["alias"]).removeprefix(site.origin) in old]
    topics = [old[without_code(row["alias"]).removeprefix(site.origin)] for row in aliases]
    assert set(topics) == set(range(TOPICS)), (site.folder, len(set(topics)))
    assert all(posts_of(topic) in run.read(row["file"]) for topic, row in zip(topics, aliases))
    assert len(run.requests) <= 1000, (site.folder, len(run.requests))


def log_in_first(site):
    def alter(address, response):
        path, topic = page_named_by(address)
        if path == "/topic":
            return redirect(site, f"/login?next={topic}")
        return Response(b"<p>Please log in to read this.") if path == "/login" else response

    site.alter = alter
    run = site.resume()
    assert FINISHED in run.message and len(run.requests) <= 300, (site.folder, len(run.requests))


def endless_redirects(site):
    site.alter = lambda at, response: redirect(site, without_code(at)) if "/topic" in at else response
    run = site.resume()
    assert FINISHED in run.message and len(run.requests) <= 1000, (site.folder, len(run.requests))


def moved_calendar(site):
    def alter(address, response):
        if address == "/":
            return Response(response.body + site.link("/calendar?c=1&m=0", "Calendar").encode())
        if not (found := re.match(r"/calendar\?c=(\d)&m=(\d+)", address)):
            return response
        month = int(found[2])
        if found[1] == "1":
            return redirect(site, f"/calendar?c=2&m={month}")
        heading = f"<h1>{month_heading(month)}</h1>"
        return Response(f"{heading}<p>No events.{site.link(f'/calendar?c=1&m={month + 1}', 'Next')}".encode())

    site.alter = alter
    run = site.resume()
    assert len(saved_topics(run)) == TOPICS
    assert FINISHED in run.message and len(run.requests) <= 600, (site.folder, len(run.requests))


CASES = [*((moved, how) for how in MOVES), (log_in_first,), (endless_redirects,), (moved_calendar,)]

check_side_by_side(Forum, CASES)
