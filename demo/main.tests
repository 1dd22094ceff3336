import system { FakeLog, FakeStdout }

test "the graves come out in order, and the heirloom shows in the violations" {
  var stdout = FakeStdout.new()
  code = with Console = edit stdout, Log = FakeLog.new() { main() }
  expect code == 0
  expect stdout.out.utf8_lossy() == """
    From the pottery alone:
      order: Cedar, Hazel, Ash, Elm, Oak, Birch, Fir (direction unknown)
      could trade places: Ash, Elm
    Knowing that Oak lies under Hazel:
      order: Fir, Birch, Oak, Ash, Elm, Hazel, Cedar (direction known)
      could trade places: Ash, Elm
    5 triples break the pattern:
      Fir, Birch, Cedar
      Fir, Oak, Cedar
      Fir, Ash, Cedar
      Fir, Elm, Cedar
      Fir, Hazel, Cedar

    """
}
