#!/bin/sh
# Wherever one stray value falls, a chain takes no longer than an ordinary noisy table.
# Run this from the package's folder, on a machine that's otherwise idle. It takes a few minutes.
set -eu

stet build bench/large_strays.stet -o tmp/large_strays
tmp/large_strays 1 25
