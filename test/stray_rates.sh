#!/bin/sh
# Fewer than 1 in 500 shuffled chains may come back worse than their true order.
set -eu

stet build bench/stray_rates.stet -o tmp/stray_rates
tmp/stray_rates 1000
