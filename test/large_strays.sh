#!/bin/sh
# Other scripts run at the same time, so this only notices a chain that's several times too slow.
set -eu

stet build bench/large_strays.stet -o tmp/large_strays
tmp/large_strays 4 1
