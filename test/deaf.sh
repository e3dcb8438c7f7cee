#!/bin/sh
# In the benchmark's greenhouse, 20 sensors that can't hear get most of their blocks through.
set -eu
stet build bench/deaf.stet -o tmp/deaf
report=$(tmp/deaf 500 64)
echo "$report"
set -- $report
[ "$1" -ge 1750 ] && [ "$3" -eq 1980 ]
