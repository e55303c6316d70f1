#!/bin/sh
# All 30 draws of the forum with other views, of which the gate runs ten. Run it in an empty folder,
# with the built program's path in PROGRAM.
DRAWS=30 exec "$(dirname "$0")/../test/other_views.py"
