#!/bin/sh
# The program is built first, since it's slow to run without optimization.
set -eu

stet build bench/large_runs.stet -o tmp/large_runs
tmp/large_runs
