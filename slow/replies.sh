#!/bin/sh
# Forty draws of the forum whose topics gain replies, of which the gate runs a few. Run it in an empty
# folder, with the built program's path in PROGRAM.
SEED=10 DRAWS=40 exec "$(dirname "$0")/../test/replies.py"
