#!/usr/bin/env python3
# Runs the built program, $PROGRAM, against forums of 400 topics on 16 boards, in which each post has
# a link to the page that it's on. Every fourth topic has a second page.
from helpers.forums import TOPICS, prose
from helpers.long_topics import LongTopics, Style
from helpers.sites import FINISHED, check_side_by_side


def slug(topic):
    return prose(topic, 5).replace(" ", "-")


STYLES = {
    "smf": Style(
        lambda b: f"/index.php?board={b}.0",
        lambda t, page: f"/index.php?topic={t}.{page * 10}",
        lambda t, n, p: f"/index.php?topic={t}.msg{p}",
    ),
    "vbulletin": Style(
        lambda b: f"/board?b={b}",
        lambda t, page: f"/showthread.php?{t}-{slug(t)}" + "&page=2" * page,
        lambda t, n, p: f"/showthread.php?{t}-{slug(t)}&p={p}",
    ),
    "xenforo": Style(
        lambda b: f"/index.php?forums/board.{b}/",
        lambda t, page: f"/index.php?threads/{slug(t)}.{t}/" + "page-2" * page,
        lambda t, n, p: f"/index.php?threads/{slug(t)}.{t}/post-{p}",
    ),
    "yabb": Style(
        lambda b: f"/YaBB.pl?board={b}",
        lambda t, page: f"/YaBB.pl?num={t}/{page * 10}",
        lambda t, n, p: f"/YaBB.pl?num={t}/{n}",
    ),
}


def post_links(site, style, budget, most_requests):
    site.lay_out(STYLES[style], [10 if topic % 4 else 20 for topic in range(TOPICS)])
    run = site.resume(budget=budget)
    site.check_all_saved(run)
    assert len(run.requests) <= most_requests and (budget == most_requests or FINISHED in run.message)


CASES = [
    (post_links, "smf", 1000, 1000),
    (post_links, "vbulletin", 1000, 1000),
    (post_links, "vbulletin", 10000, 1500),
    (post_links, "xenforo", 1000, 1000),
    (post_links, "yabb", 10000, 6100),  # Every post's link is fetched, which is README.md's limit.
]

check_side_by_side(LongTopics, CASES)
