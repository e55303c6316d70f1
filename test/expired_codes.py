#!/usr/bin/env python3
# Carries on a rescue with the built program, $PROGRAM, after the forum of plain_forum.py has
# forgotten the session codes that it gave out.
import os
import re
import time

from plain_forum import NOTICE, Response, check_side_by_side
from redirects import without_code
from resume import check


def with_sessions(site, is_code_required):
    """Returns the codes that the site knows."""
    known = set()

    def alter(address, response):
        code = re.search(r"sid=(\w+)", address)
        if address != "/robots.txt" and (code[1] not in known if code else is_code_required):
            bare = without_code(address)
            location = f"{bare}{'&' if '?' in bare else '?'}sid={os.urandom(16).hex()}"
            response = Response(b"", 302, {"Location": location})
        known.update(re.findall(r"sid=(\w+)", response.headers.get("Location", response.body.decode())))
        return response

    site.alter = alter
    return known


def expired(site, is_code_required):
    known = with_sessions(site, is_code_required)
    site.resume(budget=100)
    known.clear()
    run = site.resume("--time-limit", "60s")
    run.check_all_saved()
    assert len(site.requests) <= 1000, (site.folder, len(site.requests))
    assert "stopped showing" not in run.message + run.report


def expired_in_a_spell(site, is_code_required):
    known = with_sessions(site, is_code_required)
    site.resume(budget=100)
    known.clear()
    usual = site.alter

    def alter(address, response):
        answer = usual(address, response)
        is_busy = len(site.requests) >= 200 and time.monotonic() - site.requests[199][1] < 5
        return Response(f"<p>{NOTICE}".encode()) if is_busy and answer.status == 200 else answer

    site.alter = alter
    site.resume("--time-limit", "120s").check_all_saved()
    assert not any(NOTICE.encode() in file for file in site.files("*/*").values())


CASES = [(case, is_required) for case in (expired, expired_in_a_spell) for is_required in (False, True)]

if __name__ == "__main__":
    check_side_by_side([(check, True, *case) for case in CASES])
