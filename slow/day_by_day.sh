#!/bin/sh
# Runs test/day_by_day.py with 150 absences, which takes over a minute and 7 GB. Run `stet build` first.
set -e
cd "$(dirname "$0")/../tmp"
PROGRAM=./main ../test/day_by_day.py 150
