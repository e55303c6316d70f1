#!/usr/bin/env python3
# Runs the built program, $PROGRAM, against an https site on the loopback address. Like many old
# servers, it gives no lengths, and hangs up without closing the TLS session.
import csv
import http.server
import os
import shutil
import ssl
import subprocess
import sys
import threading

PAGES = {"/robots.txt": b"", "/": b"<a href=/topic>Bees</a>", "/topic": b"<p>All about bees"}


def openssl(arguments):
    subprocess.run(["openssl", *arguments.split()], check=True, capture_output=True)


def make_certificates():
    key = "-newkey rsa:2048 -nodes"
    openssl(f"req -x509 {key} -keyout root.key -out root.pem -subj /CN=root")
    openssl(f"req {key} -keyout site.key -out site.csr -subj /CN=site")
    with open("site.ext", "w") as extensions:
        extensions.write("subjectAltName=IP:127.0.0.1\n")
    openssl("x509 -req -in site.csr -CA root.pem -CAkey root.key -CAcreateserial -extfile site.ext -out site.pem")


class Site(http.server.BaseHTTPRequestHandler):
    def do_GET(self):
        self.send_response(200)
        self.send_header("Content-Type", "text/html")
        self.end_headers()
        self.wfile.write(PAGES[self.path])

    def log_message(self, *_):
        pass


if not shutil.which("openssl"):
    with open(os.environ["SKIP_FILE"], "w") as skip:
        skip.write("openssl is needed to make a certificate")
    sys.exit()

make_certificates()
context = ssl.SSLContext(ssl.PROTOCOL_TLS_SERVER)
context.load_cert_chain("site.pem", "site.key")
server = http.server.HTTPServer(("127.0.0.1", int(os.environ["PORT"])), Site)
server.socket = context.wrap_socket(server.socket, server_side=True)
threading.Thread(target=server.serve_forever, daemon=True).start()
origin = f"https://127.0.0.1:{server.server_port}"

command = [os.environ["PROGRAM"], f"{origin}/", "out", "--budget", "10", "--pause", "0s"]
subprocess.run(command, check=True, env={**os.environ, "SSL_CERT_FILE": os.path.abspath("root.pem")})
with open("out/index.csv") as index:
    files = {row["address"]: row["file"] for row in csv.DictReader(index)}
for path in ["/", "/topic"]:
    with open(f"out/{files[origin + path]}", "rb") as page:
        assert page.read() == PAGES[path]
