#!/usr/bin/env python3
# Runs the built program, $PROGRAM, with --exclude, against the plain forum. Each case is run with and
# without session codes.
import os

from helpers.forums import TOPICS, Forum, check_all_saved, page_named_by, prose, saved_topics, topics_in
from helpers.sites import Response, check_side_by_side


def excluding(*texts):
    return [word for text in texts for word in ("--exclude", text)]


def lines_of(run):
    in_message, in_report = (
        [line for line in text.splitlines() if "--exclude" in line] for text in (run.message, run.report)
    )
    assert in_message == in_report
    return in_message


def numbers(addresses, path):
    return {number for found, number in map(page_named_by, addresses) if found == path}


def skipped(run, detail):
    return [row["address"] for row in run.rows if (row["status"], row["detail"]) == ("skipped", detail)]


def profiles_and_a_change_of_mind(site):
    def alter(address, response):
        path, topic = page_named_by(address)
        if path == "/topic":
            return Response(response.body + f'<p><a href="/member?u={topic % 40}">Profile</a>'.encode())
        return Response(f"<p>{prose(address, 40)}".encode()) if path == "/member" else response

    site.alter = alter
    run = site.resume(*excluding("/member"))
    check_all_saved(run)
    assert len(run.requests) <= 425 and not numbers(run.requests, "/member")
    assert skipped(run, "excluded by --exclude /member") == [f"{site.url}member?u={u}" for u in range(40)]
    assert lines_of(run) == ["--exclude /member left out 40 addresses."]

    run = site.resume()
    assert sum("/member" in row["address"] and row["status"] == "saved" for row in run.rows) == 40
    assert len(run.requests) <= 50 and not lines_of(run)
    assert all(row["status"] != "skipped" for row in run.rows)


def several_texts(site):
    others = ["b=15", "/Topic", "t=*", "127.0.0.1"]
    run = site.resume(*excluding("b=1", *others, "b=1"))
    boards = {1, *range(10, 16)}
    assert not numbers(run.requests, "/board") & boards and len(saved_topics(run)) == 225
    assert numbers(skipped(run, "excluded by --exclude b=1"), "/board") == boards
    assert lines_of(run) == [
        "--exclude b=1 left out 7 addresses.",
        *(f"--exclude {text} left out 0 addresses." for text in others),
    ]


def added_later(site):
    saved = saved_topics(site.resume(budget=100))
    run = site.resume(*excluding("/topic"))
    assert len(saved) == 82 and saved_topics(run) == saved and not numbers(run.requests, "/topic")
    assert lines_of(run) == ["--exclude /topic left out 318 addresses."]
    check_all_saved(site.resume())
    assert len(site.requests) <= 430


def redirect(site):
    moved = Response(b"", 302, {"Location": "/login"})
    site.alter = lambda address, response: moved if page_named_by(address) == ("/topic", 7) else response
    run = site.resume(*excluding("/login"))
    assert "/login" not in run.requests and saved_topics(run) == set(range(TOPICS)) - {7}
    assert topics_in(run, "skipped").keys() == {7}
    assert skipped(run, "excluded by --exclude /login") == [f"{site.url}login"]
    assert lines_of(run) == ["--exclude /login left out 1 address."]


def disallowed_as_well(site):
    site.robots = "User-agent: *\nDisallow: /board?b=15"
    run = site.resume(*excluding("b=15", "b=14"))
    assert len(saved_topics(run)) == 350
    assert numbers(skipped(run, "disallowed by robots.txt"), "/board") == {15}
    assert lines_of(run) == ["--exclude b=15 left out 0 addresses.", "--exclude b=14 left out 1 address."]
    run = site.resume(*excluding("b=15", "b=14"), "--ignore-disallow")
    assert not numbers((address for address, _ in site.requests), "/board") & {14, 15}
    assert lines_of(run) == ["--exclude b=15 left out 1 address.", "--exclude b=14 left out 1 address."]


def bad_arguments(site):
    for text, path in [("", ""), ("/", ""), ("b=3", "board?b=3")]:
        process = site.start("--resume", *excluding(text), url=site.url + path)
        assert "--exclude" in process.communicate()[1] and process.returncode == 2, text
        assert not site.requests and not os.path.exists(site.folder), text


def let_in_later(site, how, status):
    def alter(address, response):
        path, number = page_named_by(address)
        if is_broken and (path, number) == ("/board", 3):
            return Response(b"", 500)
        is_deleted = path == "/topic" and number >= 360
        return Response(b"<p>You can't read this topic.", status) if is_deleted else response

    site.alter, is_broken = alter, how == "broken"
    site.robots = "User-agent: *\nDisallow: /board?b=3" if how == "disallowed" else None
    assert len(saved_topics(site.resume(*excluding("b=3") * (how == "excluded")))) == 335
    is_broken = False
    run = site.resume(*["--ignore-disallow"] * (how == "disallowed"))
    assert saved_topics(run) == set(range(360)) and len(run.requests) <= 150, (site.folder, len(run.requests))


CASES = [
    (profiles_and_a_change_of_mind,),
    (several_texts,),
    (added_later,),
    (redirect,),
    (disallowed_as_well,),
    (bad_arguments,),
    *((let_in_later, how, status) for how in ("excluded", "disallowed", "broken") for status in (404, 200)),
]

check_side_by_side(Forum, CASES)
