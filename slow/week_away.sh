#!/bin/sh
# test/everyone_away.py with a calendar of the whole week, which can run past the usual 30 s limit on
# a request. It needs the same PROGRAM, PORT and empty DATABASE_URL.
set -e
CALENDAR_DAYS=7 exec "$(dirname "$0")/../test/everyone_away.py"
