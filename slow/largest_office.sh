#!/bin/sh
# test/large_office.py at a size that takes several minutes. It needs the same PROGRAM, PORT and
# empty DATABASE_URL.
set -e
EMPLOYEES=2000 REQUESTS=10000 exec "$(dirname "$0")/../test/large_office.py"
