#!/bin/sh
# A whole evening's worth: 15,000 topics, in about 17,000 requests, and then in about 20,500 with a
# box of random topics. Run it in an empty folder, with the built program's path in PROGRAM.
set -e
forum="$(cd "$(dirname "$0")/../test" && pwd)/typical_forum.py"
mkdir plain box
(cd plain && TOPICS=15000 "$forum")
(cd box && TOPICS=15000 BOX=5 "$forum")
