# Serves a made-up site on the loopback address, runs the built program, $PROGRAM, against it, and
# reads what that leaves. The scripts share what's in this folder, and never import one another.
import concurrent.futures
import contextlib
import csv
import dataclasses
import http.server
import os
import pathlib
import subprocess
import sys
import threading
import time

FINISHED = "nothing more was worth a request"


@dataclasses.dataclass
class Response:
    body: bytes
    status: int = 200
    headers: dict = dataclasses.field(default_factory=dict)


class Handler(http.server.BaseHTTPRequestHandler):
    def do_GET(self):
        site = self.server.site
        response = site.respond(self.path)
        length = {"Content-Length": len(response.body)} if site.gives_lengths else {}
        self.send_response(response.status)
        for name, value in {"Content-Type": "text/html", **length, **response.headers}.items():
            self.send_header(name, value)
        self.end_headers()
        self.wfile.write(response.body)

    def log_message(self, *_):
        pass


class Server(http.server.HTTPServer):
    def handle_error(self, *_):
        if not isinstance(sys.exc_info()[1], ConnectionError):  # A killed run hangs up.
            super().handle_error(*_)


class Site:
    """Stays up from one run to the next. Each kind of site has its own `page` and `page_named_by`,
    and a case may set `robots`, or an `alter` that changes any response."""

    robots = None
    gives_lengths = True  # Otherwise it ends each body by hanging up.
    has_session_codes = False

    def page(self, address):
        """The response for any address but robots.txt."""
        raise NotImplementedError

    def page_named_by(self, address):
        """The site's own account of which page an address shows."""
        raise NotImplementedError

    def alter(self, address, response):
        return response

    def respond(self, address):
        self.requests.append((address, time.monotonic()))
        if address != "/robots.txt":
            return self.alter(address, self.page(address))
        return self.alter(address, Response(b"", 404) if self.robots is None else Response(self.robots.encode()))

    @contextlib.contextmanager
    def serving(self, folder, tls=None):
        """`folder` is the rescue's."""
        with Server(("127.0.0.1", 0), Handler) as server:
            if tls:
                server.socket = tls.wrap_socket(server.socket, server_side=True)
            server.site, self.folder, self.requests = self, folder, []
            self.origin = f"{'https' if tls else 'http'}://127.0.0.1:{server.server_port}"
            self.url = f"{self.origin}/"
            # By default it would take half a second to notice that it has been shut down.
            threading.Thread(target=server.serve_forever, kwargs={"poll_interval": 0.05}, daemon=True).start()
            try:
                yield self
            finally:
                server.shutdown()

    def start(self, *options, budget=4000, url=None):
        command = [os.environ["PROGRAM"], url or self.url, self.folder, "--budget", str(budget)]
        pipes = {"stdout": subprocess.PIPE, "stderr": subprocess.PIPE, "text": True}
        return subprocess.Popen([*command, "--pause", "0s", *options], **pipes)

    def finish(self, process):
        message, errors = process.communicate()
        assert process.returncode == 0, (self.folder, errors)
        return Run(self, message, errors)

    def run(self, *options, budget=4000):
        before = len(self.requests)
        run = self.finish(self.start(*options, budget=budget))
        run.requests = [address for address, _ in self.requests[before:]]
        return run

    def resume(self, *options, budget=4000):
        return self.run("--resume", *options, budget=budget)

    def files(self, pattern="**/*"):
        paths = pathlib.Path(self.folder).glob(pattern)
        return {str(p.relative_to(self.folder)): p.read_bytes() for p in paths if p.is_file()}

    def gap_after(self, position):
        return self.requests[position + 1][1] - self.requests[position][1]

    def wait_for_request(self, number):
        deadline = time.monotonic() + 120
        while len(self.requests) < number:
            assert time.monotonic() < deadline, self.folder
            time.sleep(0.01)


class Run:
    """What a run has printed and left in its folder, whose tables have to agree with each other."""

    def __init__(self, site, message, errors):
        self.site, self.folder, self.message, self.errors = site, site.folder, message, errors
        self.report = self.read("report.txt")
        self.rows, self.aliases = self.read_table("addresses.csv"), self.read_table("aliases.csv")
        self.saved = {row["address"]: row["detail"] for row in self.rows if row["status"] == "saved"}

        assert len({row["address"] for row in self.rows}) == len(self.rows)
        index = [(row["address"], row["file"]) for row in self.read_table("index.csv")]
        assert sorted(row for row in index if row[1].startswith("pages/")) == sorted(self.saved.items())
        assert {f"pages/{name}" for name in os.listdir(f"{self.folder}/pages")} == set(self.saved.values())
        assert all(self.saved[row["saved_address"]] == row["file"] for row in self.aliases)

    def read_bytes(self, name):
        return pathlib.Path(self.folder, name).read_bytes()

    def read(self, name):
        return self.read_bytes(name).decode("utf-8-sig")

    def read_table(self, name):
        return list(csv.DictReader(self.read(name).splitlines()))

    def section(self, title):
        """The entries under one of the report's titles."""
        return self.report.partition(f"\n{title}\n")[2].partition("\n\n")[0]

    def saved_pages(self):
        return set(map(self.site.page_named_by, self.saved))

    def wrong_aliases(self):
        named_by = self.site.page_named_by
        return [row for row in self.aliases if named_by(row["alias"]) != named_by(row["saved_address"])]

    def check_aliases(self):
        wrong = self.wrong_aliases()
        assert not wrong, (self.folder, len(wrong), wrong[0])


def check_side_by_side(make_site, cases, session_codes=(False, True), at_once=None):
    """Each case is a function and its arguments. It's called with a site and a folder of its own, for
    each of `session_codes`. They run side by side, since some take real time."""

    def check(has_session_codes, case, *arguments):
        folder = "-".join(map(str, [case.__name__, *arguments, has_session_codes]))
        with make_site().serving(folder) as site:
            site.has_session_codes = has_session_codes
            case(site, *arguments)

    calls = [(codes, *case) for case in cases for codes in session_codes]
    with concurrent.futures.ThreadPoolExecutor(at_once or len(calls)) as pool:
        for call in [pool.submit(check, *call) for call in calls]:
            call.result()
