#!/bin/sh
# A whole evening's worth: 15,000 topics, in about 17,000 requests. Run it in an empty folder, with
# the built program's path in PROGRAM and a free port in PORT.
set -e
TOPICS=15000 "$(dirname "$0")/../test/forum.py"
