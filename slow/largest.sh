#!/bin/sh
# Runs test/largest.py with more rounds of overviews than fit in a minute, on a database of its own.
set -e
cd "$(dirname "$0")/.."
stet build
unset DATABASE_URL
DATA=$(mktemp -d)
trap 'rm -rf "$DATA"' EXIT
export DATA PORT="${PORT:-8099}"
ROUNDS=4 PROGRAM=tmp/main URL="http://127.0.0.1:$PORT" kit/bin/with-database python3 test/largest.py
