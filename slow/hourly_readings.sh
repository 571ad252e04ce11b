#!/bin/sh
# test/hourly_readings.py with 150 trucks, which makes 6,570,000 readings. It takes the same settings.
set -e
TRUCKS=150 exec "$(dirname "$0")/../test/hourly_readings.py"
