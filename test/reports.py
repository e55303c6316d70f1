#!/usr/bin/env python3
# Checks what the built program, $PROGRAM, prints and reports, word for word.
import os

from helpers.forums import TOPICS, Forum, add_other_views, saved_topics
from helpers.sites import Response, check_side_by_side


def progress_and_what_was_let_in(site):
    run = site.resume("--exclude", "b=3")
    assert run.errors.splitlines() == [f"{n} requests made, 392 addresses found" for n in (100, 200, 300)]
    assert len(run.requests) == 392

    run = site.resume()
    assert len(run.requests) == 27 and run.section("Abandoned patterns") == "  None."
    assert run.section("Other patterns").splitlines()[-4:] == [
        "  /board?b=* (let in by run 2)",
        "    Fetched 1: 1 with a little new material.",
        "  /topic?t=* (let in by run 2)",
        "    Fetched 25: 25 with some new text.",
    ]


def withdrawn_rule(site):
    add_other_views(site)
    assert "v is ignored: 5 comparisons agreed" in site.resume(budget=300).report

    run = site.resume()
    assert len(site.requests) == 821 and len(run.saved) == 617
    assert (
        f"    v matters: {site.url}topic?t=257&v=a and {site.url}topic?t=257&v=b differ\n"
        "      A counterexample withdrew its rule 1 time.\n"
    ) in run.report


def unwritable_report(site):
    site.resume(budget=100)
    report = f"{site.folder}/report.txt"
    os.remove(report)
    os.mkdir(report)
    process = site.start("--resume")
    message, errors = process.communicate()
    assert process.returncode == 3 and not message
    assert "can't write the reports" in errors and "report.txt" in errors

    os.rmdir(report)
    run = site.resume()
    assert run.requests == ["/robots.txt"] and len(saved_topics(run)) == TOPICS


def trap(site):
    page = Response(b'<p>Not found<p><a href="a/">One</a><p><a href="b/">Two</a>')
    site.alter = lambda address, response: response if address == "/robots.txt" else page
    run = site.resume()
    assert len(run.requests) == 51 and "101 addresses: 1 saved, 49 aliased, 0 failed, 51 skipped." in run.message
    abandoned = run.section("Abandoned patterns").splitlines()
    names = [line for line in abandoned if not line.startswith("    ")]
    assert names == ["  (addresses found only behind pages with nothing new)"]
    assert abandoned[1] == "    Fetched 35: 35 with a copy of another page."


CASES = [(progress_and_what_was_let_in,), (withdrawn_rule,), (unwritable_report,), (trap,)]

check_side_by_side(Forum, CASES, session_codes=[False])
