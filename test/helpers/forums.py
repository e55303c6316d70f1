# The forums that several scripts use, and what any forum's pages are made of.
import calendar
import functools
import os
import random
import re
import urllib.parse

from .sites import Response, Site

BOARDS = 16
PER_BOARD = 25
TOPICS = BOARDS * PER_BOARD

NOTICE = "The board is too busy. Please try again in a few minutes."


@functools.cache
def prose(seed, length):
    """Words that no other seed gives."""
    rng = random.Random(str(seed))
    return " ".join("".join(rng.choices("bcdgklmnprst", k=6)) for _ in range(length))


def month_heading(month):
    return f"{calendar.month_name[month % 12 + 1]} {2027 + month // 12}"


def path_and_query(address):
    parts = urllib.parse.urlsplit(address)
    return parts.path, dict(urllib.parse.parse_qsl(parts.query))


def with_code(address, code):
    return f"{address}{'&' if '?' in address else '?'}sid={code}" if code else address


def without_code(address):
    return re.sub(r"[?&]sid=\w+", "", address)


def anchor(address, label, code=None):
    return f'<a href="{with_code(address, code).replace("&", "&amp;")}">{label}</a>'


def posts_of(topic):
    return "".join(f"<p>{prose((topic, i), 40)}" for i in range(3))


def page_named_by(address):
    path, query = path_and_query(address)
    return path, int(query.get("t", query.get("b", 0)))


class Forum(Site):
    """`/` links to 16 boards, `/board?b=B`, and each of those to 25 topics, `/topic?t=T`."""

    page_named_by = staticmethod(page_named_by)

    def topic_address(self, topic):
        return f"/topic?t={topic}"

    def new_code(self):
        return os.urandom(16).hex() if self.has_session_codes else None

    def links(self, targets):
        code = self.new_code()
        return "".join(f"<p>{anchor(address, label, code)}" for address, label in targets)

    def link(self, address, label):
        return self.links([(address, label)])

    def page(self, address):
        match page_named_by(address):
            case ("/", _):
                text = self.links((f"/board?b={b}", prose(("board", b), 2)) for b in range(BOARDS))
            case ("/board", b):
                topics = range(b * PER_BOARD, (b + 1) * PER_BOARD)
                text = self.links((self.topic_address(t), prose(t, 5)) for t in topics)
            case ("/topic", t):
                text = f"<h1>{prose(t, 5)}</h1>{posts_of(t)}"
            case _:
                return Response(b"", 404)
        return Response(text.encode())


def topics_in(run, *statuses):
    pages = ((page_named_by(row["address"]), row) for row in run.rows if row["status"] in statuses)
    return {number: row for (path, number), row in pages if path == "/topic"}


def saved_topics(run):
    """Those whose files hold their posts."""
    return {t for t, row in topics_in(run, "saved").items() if posts_of(t) in run.read(row["detail"])}


def check_all_saved(run):
    assert len(saved_topics(run)) == TOPICS, (run.folder, len(saved_topics(run)))
    run.check_aliases()


def view_shown_by(address):
    _, topic = page_named_by(address)
    return (topic, "b") if "v=b" in address and topic >= 200 else topic


def add_other_views(forum):
    """Boards link to v=a, and each topic to v=b, which has other posts from topic 200 on."""

    def alter(address, response):
        path, topic = page_named_by(address)
        if path != "/topic":
            return response
        other = forum.link(f"/topic?t={topic}&v=b", "Other view")
        return Response(f"<h1>{prose(topic, 5)}</h1>{posts_of(view_shown_by(address))}{other}".encode())

    forum.topic_address, forum.alter = lambda topic: f"/topic?t={topic}&v=a", alter
    forum.page_named_by = view_shown_by
