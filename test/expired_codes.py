#!/usr/bin/env python3
# Carries on a rescue with the built program, $PROGRAM, after the plain forum has forgotten the session
# codes that it gave out.
import re
import time

from helpers.forums import NOTICE, Forum, check_all_saved, with_code, without_code
from helpers.sites import Response, check_side_by_side


def with_sessions(site, is_code_required):
    """Returns the codes that the site knows."""
    known = set()

    def alter(address, response):
        code = re.search(r"sid=(\w+)", address)
        if address != "/robots.txt" and (code[1] not in known if code else is_code_required):
            response = Response(b"", 302, {"Location": with_code(without_code(address), site.new_code())})
        known.update(re.findall(r"sid=(\w+)", response.headers.get("Location", response.body.decode())))
        return response

    site.alter = alter
    return known


def expired(site, is_code_required):
    known = with_sessions(site, is_code_required)
    site.resume(budget=100)
    known.clear()
    run = site.resume("--time-limit", "60s")
    check_all_saved(run)
    assert len(site.requests) <= 1000, (site.folder, len(site.requests))
    assert "stopped showing" not in run.message + run.report


def expired_in_a_spell(site, is_code_required):
    known = with_sessions(site, is_code_required)
    site.resume(budget=100)
    known.clear()
    usual = site.alter

    def alter(address, response):
        answer = usual(address, response)
        is_busy = len(site.requests) >= 200 and time.monotonic() - site.requests[199][1] < 5
        return Response(f"<p>{NOTICE}".encode()) if is_busy and answer.status == 200 else answer

    site.alter = alter
    check_all_saved(site.resume("--time-limit", "120s"))
    assert not any(NOTICE.encode() in file for file in site.files("*/*").values())


CASES = [(case, is_required) for case in (expired, expired_in_a_spell) for is_required in (False, True)]

check_side_by_side(Forum, CASES, session_codes=[True])
