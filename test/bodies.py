#!/usr/bin/env python3
# Runs the built program, $PROGRAM, against a site whose responses are as large as they may be, or
# larger. Those that fail ask for a pause.
import gzip
import os

from helpers.sites import Response, Site

LIMIT = 256 << 20
PAUSE = 1

# Each path's extra headers, and its body.
FILES = {
    "/largest": ({}, bytes(LIMIT)),
    "/too-large": ({"Retry-After": PAUSE}, bytes(LIMIT + 1)),
    "/largest-packed": ({"Content-Encoding": "gzip"}, gzip.compress(b"x" * LIMIT, 1)),
    "/too-large-packed": ({"Content-Encoding": "gzip", "Retry-After": PAUSE}, gzip.compress(bytes(LIMIT + 1), 1)),
}

INDEX = "".join(f"<a href={path}>{path}</a>" for path in FILES)


class Downloads(Site):
    robots, gives_lengths = INDEX, False

    def page(self, address):
        if address not in FILES:
            return Response(INDEX.encode())
        headers, body = FILES[address]
        return Response(body, 200, {"Content-Type": "application/octet-stream", **headers})


with Downloads().serving("out") as site:
    run = site.run(budget=50)

for at, address in enumerate(run.requests[:-1]):
    if address in FILES:
        assert site.gap_after(at) >= FILES[address][0].get("Retry-After", 0)

details = {row["address"].removeprefix(site.origin): row["detail"] for row in run.rows}
for form in ["", "-packed"]:
    assert os.path.getsize(f"out/{details['/largest' + form]}") == LIMIT
    assert details["/too-large" + form] == "the response is too large"
