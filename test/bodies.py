#!/usr/bin/env python3
# Runs the built program, $PROGRAM, against a site whose responses are as large as they may be, or
# larger. Those that fail ask for a pause.
import csv
import gzip
import http.server
import os
import subprocess
import threading
import time

LIMIT = 256 << 20
PAUSE = 1

# Each path's extra headers, and its body.
FILES = {
    "/largest": ({}, bytes(LIMIT)),
    "/too-large": ({"Retry-After": PAUSE}, bytes(LIMIT + 1)),
    "/largest-packed": ({"Content-Encoding": "gzip"}, gzip.compress(b"x" * LIMIT, 1)),
    "/too-large-packed": ({"Content-Encoding": "gzip", "Retry-After": PAUSE}, gzip.compress(bytes(LIMIT + 1), 1)),
}

requests = []  # When each one arrived, and the pause that the site asked for after it.


class Site(http.server.BaseHTTPRequestHandler):
    def do_GET(self):
        index = "".join(f"<a href={path}>{path}</a>" for path in FILES).encode()
        headers, body = FILES.get(self.path, ({"Content-Type": "text/html"}, index))
        requests.append((time.monotonic(), headers.get("Retry-After", 0)))
        self.send_response(200)
        for name, value in {"Content-Type": "application/octet-stream", **headers}.items():
            self.send_header(name, value)
        self.end_headers()
        try:
            self.wfile.write(body)
        except ConnectionError:
            pass

    def log_message(self, *_):
        pass


server = http.server.HTTPServer(("127.0.0.1", int(os.environ["PORT"])), Site)
threading.Thread(target=server.serve_forever, daemon=True).start()
origin = f"http://127.0.0.1:{server.server_port}"

options = ["--budget", "50", "--pause", "0s"]
subprocess.run([os.environ["PROGRAM"], f"{origin}/", "out", *options], check=True)
for (arrived, pause), (next_arrived, _) in zip(requests, requests[1:]):
    assert next_arrived - arrived >= pause

with open("out/addresses.csv", encoding="utf-8-sig") as table:
    details = {row["address"].removeprefix(origin): row["detail"] for row in csv.DictReader(table)}
for form in ["", "-packed"]:
    assert os.path.getsize(f"out/{details['/largest' + form]}") == LIMIT
    assert details["/too-large" + form] == "the response is too large"
