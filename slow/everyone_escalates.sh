#!/bin/sh
# test/everyone_away.py in an office where everyone escalates, so that each person on a request's line
# is tried. It needs the same PROGRAM, PORT and empty DATABASE_URL.
set -e
ESCALATES=true exec "$(dirname "$0")/../test/everyone_away.py"
