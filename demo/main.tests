import system { FakeLog, FakeStdout }

test "the table fills up before Hal replies, until Ann cancels" {
  var stdout = FakeStdout.new()
  code = with Console = edit stdout, Log = FakeLog.new() { main() }
  expect code == 0
  expect stdout.out.utf8_lossy() == """
    Dinner (3 to 6)
      certain: Ann, Bo, Cy
      possible: Di, Ed, Flo, Gus, Hal
    Vegetarians (2 or more)
      certain: Bo, Di
      and perhaps others
    Vegetarian meals (1 to 4)
      certain: Bo
      possible: Di, Flo, Gus, Hal
    Is any needed? yes
    Is Hal coming? unknown
    Dinner, after three replies (exactly 6)
      certain: Ann, Bo, Cy, Di, Ed, Flo
    Is Hal coming? no
    Hal is too late: an item would have to be both in the set and out of it
      shut out: Gus, Hal
    Dinner, after Ann cancels (5 to 6)
      certain: Bo, Cy, Di, Ed, Flo
      possible: Gus, Hal

    """
}
