#!/usr/bin/env python3
# Runs the built program, $PROGRAM, against an https site on the loopback address. Like many old
# servers, it gives no lengths, and hangs up without closing the TLS session.
import os
import shutil
import ssl
import subprocess
import sys

from helpers.sites import Response, Site

PAGES = {"/": b"<a href=/topic>Bees</a>", "/topic": b"<p>All about bees"}


def openssl(arguments):
    subprocess.run(["openssl", *arguments.split()], check=True, capture_output=True)


def make_certificates():
    key = "-newkey rsa:2048 -nodes"
    openssl(f"req -x509 {key} -keyout root.key -out root.pem -subj /CN=root")
    openssl(f"req {key} -keyout site.key -out site.csr -subj /CN=site")
    with open("site.ext", "w") as extensions:
        extensions.write("subjectAltName=IP:127.0.0.1\n")
    openssl("x509 -req -in site.csr -CA root.pem -CAkey root.key -CAcreateserial -extfile site.ext -out site.pem")


class OldServer(Site):
    robots, gives_lengths = "", False

    def page(self, address):
        return Response(PAGES[address])


if not shutil.which("openssl"):
    with open(os.environ["SKIP_FILE"], "w") as skip:
        skip.write("openssl is needed to make a certificate")
    sys.exit()

make_certificates()
context = ssl.SSLContext(ssl.PROTOCOL_TLS_SERVER)
context.load_cert_chain("site.pem", "site.key")
os.environ["SSL_CERT_FILE"] = os.path.abspath("root.pem")
with OldServer().serving("out", tls=context) as site:
    run = site.run(budget=10)

for path, body in PAGES.items():
    assert run.read_bytes(run.saved[site.origin + path]) == body
