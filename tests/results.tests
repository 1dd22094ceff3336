// Orders a table for the tests, and reads the result.

import /seriation { Report, Seriation, Similarities, seriate, seriate_with }
import /src/exact
import ./model { Pairs, Rows }
import ./samples

// This is what a caller gets.
pub fn ordered(rows: Rows, pairs: Pairs = []) -> Seriation {
  seriate(Similarities.from_rows(rows), samples.facts(pairs))
}

// A small table gets an exact answer, which would hide a fault in the search that a larger one
// relies on. So a test that calls this runs once with the real limit for that, and once with none.
pub fn ordered_each_way(rows: Rows, pairs: Pairs = []) -> Seriation {
  ordered_with(rows, pairs, each_limit())
}

// Each call of `each_limit` doubles a test's runs, so one that orders many tables picks it once.
pub fn ordered_with(rows: Rows, pairs: Pairs, limit: exact.Limit) -> Seriation {
  seriate_with(Similarities.from_rows(rows), samples.facts(pairs), limit)
}

pub fn each_limit() -> exact.Limit { each(exact.limit, 0) }

// The items of each run.
pub fn runs(found: Seriation) -> List<List<Int>> {
  found.runs.map(run => copy found.order[run.start..run.end])
}

// The order that each exchange gives.
pub fn exchanged(found: Seriation) -> List<List<Int>> {
  found.exchanges.map(exchange => exchange.applied_to(found.order))
}

pub fn ranges(report: Report) -> Text {
  report.ranges.map(range => "{range.lowest}-{range.highest}").join(", ")
}

pub fn joints(report: Report) -> Text {
  report.weak_joints.map(joint => "{joint.gap} {joint.kind.name} at {joint.cost}").join(", ")
}
