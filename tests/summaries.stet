// This is a .stet file so that the scripts can use it, as well as the tests.

import seriation { Seriation }

// All that a caller can read of a result and of one report on it, for comparing two results.
pub fn summary(found: Seriation, allowance: Int) -> Text {
  "{found.order} {found.direction} {found.violation_count} {found.violations()} {found.runs}"
    + " {found.reversible} {found.exchanges} {found.report(allowance)}"
}
