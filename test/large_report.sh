#!/bin/sh
# The program is built first, since it takes a minute to run without optimization.
set -eu

stet build bench/large_report.stet -o tmp/large_report
tmp/large_report
