#!/bin/sh
# Runs test/largest.py for a client who has as many earlier trials as the quota allows.
# Run `stet build` first. PORT may name a free port.
set -e
top=$(cd "$(dirname "$0")/.." && pwd)
scratch=$(mktemp -d)
trap 'rm -rf "$scratch"' EXIT
cd "$scratch"
PROGRAM=${PROGRAM:-$top/tmp/main} PORT=${PORT:-8391} "$top/test/largest.py" --with-earlier-trials 2>log \
  || { tail -n 20 log; exit 1; }
