#!/bin/sh
# Uploads and closes a large city's month: 800 routes, and 1.8 million trips. It needs the built
# server in PROGRAM, and an empty database in DATABASE_URL.
set -e
ROUTES=800 exec python3 "$(dirname "$0")/../test/largest.py"
