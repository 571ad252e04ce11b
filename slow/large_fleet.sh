#!/bin/sh
# test/fleet.py with 500 trucks, 1,000 trailers and five years of history. It takes the same settings.
set -e
TRUCKS=500 DAYS=1825 exec "$(dirname "$0")/../test/fleet.py"
