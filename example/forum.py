#!/usr/bin/env python3
# A small forum to try salvage on, as README.md shows. It has 20 topics, a new session code in each
# page's links, and a calendar with no end. Only this machine can reach it, on port 8000 or the one
# that's given, and it stops by itself after ten idle minutes.
import http.server
import itertools
import sys
import urllib.parse

SUBJECTS = """apples beans carrots dahlias elms figs garlic hedges irises jasmine kale leeks moss nettles
onions pears quinces roses sage tulips""".split()

session_codes = itertools.count(1)


def page(path, query):
    """Its text, and its links with their labels."""
    if path == "/":
        topics = [(f"/topic?t={t}", f"Growing {subject}") for t, subject in enumerate(SUBJECTS)]
        return "<h1>The gardeners' forum</h1>", topics + [("/calendar?year=2027", "Calendar")]
    if path == "/topic":
        subject = SUBJECTS[int(query["t"])]
        return f"<p>My {subject} do best in the sun.", [(f"/topic?t={query['t']}", "Link to this topic")]
    if path == "/calendar":
        year = int(query["year"])
        return f"<p>No events in {year}.", [(f"/calendar?year={year + 1}", "Next year")]
    raise LookupError(path)


class Forum(http.server.BaseHTTPRequestHandler):
    def do_GET(self):
        path, _, query = self.path.partition("?")
        try:
            text, links = page(path, dict(urllib.parse.parse_qsl(query)))
        except (LookupError, ValueError):
            return self.send_error(404)
        code = next(session_codes)
        anchors = "".join(f'<p><a href="{href}&amp;sid={code}">{label}</a>' for href, label in links)
        self.send_response(200)
        self.send_header("Content-Type", "text/html")
        self.end_headers()
        self.wfile.write((text + anchors).encode())

    def log_message(self, *_):
        pass


server = http.server.HTTPServer(("127.0.0.1", int(sys.argv[1]) if sys.argv[1:] else 8000), Forum)
server.timeout, server.handle_timeout = 600, sys.exit
while True:
    server.handle_request()
