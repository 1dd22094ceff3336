#!/bin/sh
# Builds and runs the checks that would be too slow without optimization.
set -eu

check() {
  source=$1
  program=tmp/$(basename "$source" .stet)
  shift
  stet build "$source" -o "$program"
  "$program" "$@"
}

for test in tests/optimized/*.stet; do check "$test"; done

# Other scripts run at the same time, so this only notices a chain that's several times too slow.
check bench/large_strays.stet 4 1

# Fewer than 1 in 500 shuffled chains may come back worse than their true order.
check bench/stray_rates.stet 1000
