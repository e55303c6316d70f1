#!/usr/bin/env python3
# Checks what the built program, $PROGRAM, prints and reports, word for word.
import os

from plain_forum import TOPICS, Response, check_side_by_side, page_named_by, posts_of, prose
from resume import check, view_shown_by


def progress_and_what_was_let_in(site):
    progress = site.start("--resume", "--exclude", "b=3").communicate()[1]
    assert progress.splitlines() == [f"{n} requests made, 392 addresses found" for n in (100, 200, 300)]
    assert len(site.requests) == 392

    run = site.resume()
    assert len(run.requests) == 27 and "\nAbandoned patterns\n  None.\n" in run.report
    assert run.report.partition("Other patterns\n")[2].partition("\n\n")[0].splitlines()[-4:] == [
        "  /board?b=* (let in by run 2)",
        "    Fetched 1: 1 with a little new material.",
        "  /topic?t=* (let in by run 2)",
        "    Fetched 25: 25 with some new text.",
    ]


def withdrawn_rule(site):
    def alter(address, response):
        path, topic = page_named_by(address)
        if path != "/topic":
            return response
        other = site.link(f"/topic?t={topic}&amp;v=b", "Other view")
        return Response(f"<h1>{prose(topic, 5)}</h1>{posts_of(view_shown_by(address))}{other}".encode())

    site.topic_address, site.alter = lambda topic: f"/topic?t={topic}&amp;v=a", alter
    assert "v is ignored: 5 comparisons agreed" in site.resume(budget=300).report

    run = site.resume()
    assert len(site.requests) == 821 and sum(row["status"] == "saved" for row in run.rows) == 617
    assert (
        f"    v matters: {site.url}topic?t=257&v=a and {site.url}topic?t=257&v=b differ\n"
        "      A counterexample withdrew its rule 1 time.\n"
    ) in run.report


def unwritable_report(site):
    site.resume(budget=100)
    report = f"{site.folder}/report.txt"
    os.remove(report)
    os.mkdir(report)
    process = site.start("--resume")
    message, errors = process.communicate()
    assert process.returncode == 3 and not message
    assert "can't write the reports" in errors and "report.txt" in errors

    os.rmdir(report)
    run = site.resume()
    assert run.requests == ["/robots.txt"] and len(run.saved_topics()) == TOPICS


def trap(site):
    page = Response(b'<p>Not found<p><a href="a/">One</a><p><a href="b/">Two</a>')
    site.alter = lambda address, response: response if address == "/robots.txt" else page
    run = site.resume()
    assert len(run.requests) == 51 and "101 addresses: 1 saved, 49 aliased, 0 failed, 51 skipped." in run.message
    abandoned = run.report.partition("Abandoned patterns\n")[2].partition("\n\n")[0].splitlines()
    names = [line for line in abandoned if not line.startswith("    ")]
    assert names == ["  (addresses found only behind pages with nothing new)"]
    assert abandoned[1] == "    Fetched 35: 35 with a copy of another page."


CASES = [progress_and_what_was_let_in, withdrawn_rule, unwritable_report, trap]

if __name__ == "__main__":
    check_side_by_side([(check, False, case) for case in CASES])
