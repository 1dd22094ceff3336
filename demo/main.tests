import system { FakeLog, FakeStdout }
import /tests/model
import /tests/results { ordered }
import /tests/samples { Drawn }

test "the graves come out in order, and the heirloom shows in the violations and the blame" {
  var stdout = FakeStdout.new()
  code = with Console = edit stdout, Log = FakeLog.new() { main() }
  expect code == 0
  expect stdout.out.utf8_lossy() == """
    From the pottery alone:
      order: Cedar, Hazel, Ash, Elm, Oak, Birch, Fir (direction unknown)
      neighbors that could trade places, if no others do: Ash, Elm
    Knowing that Oak lies under Hazel:
      order: Fir, Birch, Oak, Ash, Elm, Hazel, Cedar (direction known)
      neighbors that could trade places, if no others do: Ash, Elm
    5 triples break the pattern:
      Fir, Birch, Cedar
      Fir, Oak, Cedar
      Fir, Ash, Cedar
      Fir, Elm, Cedar
      Fir, Hazel, Cedar
    Putting up with 2 more violations:
      Fir is at 0, with the range 0 to 1 and blame 5
      Birch is at 1, with the range 0 to 1 and blame 1
      Oak is at 2, with the range 2 to 2 and blame 1
      Ash is at 3, with the range 3 to 4 and blame 1
      Elm is at 4, with the range 3 to 4 and blame 1
      Hazel is at 5, with the range 5 to 6 and blame 1
      Cedar is at 6, with the range 5 to 6 and blame 5
      weak joint at gap 2 (front, cost 2): Birch, Fir, Oak, Ash, Elm, Hazel, Cedar
      weak joint at gap 5 (back, cost 1): Fir, Birch, Oak, Ash, Elm, Cedar, Hazel
      group: Fir, Birch, Oak, Ash, Elm, Hazel, Cedar

    """
}

// The items on each line that says that they could trade places.
fn promised_trades(found: Seriation) -> List<List<Int>> {
  var stdout = FakeStdout.new()
  with Console = edit stdout { show_order(found) }
  stdout.out.utf8_lossy()
    .lines()
    .filter(line => line.contains("could trade places"))
    .map(line => { found.order.filter(item => line.contains(graves[item].name)) })
}

test "a run of three is shown as two trades of neighbors, since its ends can't trade" {
  rows = samples.rows_of_digits(["0120", "1011", "2102", "0120"])
  expect promised_trades(ordered(rows)) == [[0, 1], [1, 2]]
}

test "any two items that are said to be able to trade places can" (seed: u32) {
  Drawn { rows, pairs, .. } = samples.draw_arbitrary(graves.size, seed)
  found = ordered(rows, pairs)
  for items in promised_trades(found) {
    for at, a in items {
      for b in items[..at] {
        traded = found.order.map(item => if item == a { b } else if item == b { a } else { item })
        expect model.obeys(traded, pairs) and model.count(rows, traded) == found.violation_count
      }
    }
  }
}
