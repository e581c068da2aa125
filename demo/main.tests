import system { FakeLog, FakeStdout }

test "the demo's first fix is refused, and its second finishes the run" {
  var stdout = FakeStdout.new()
  code = with Console = edit stdout, Log = FakeLog.new() { main() }
  expect code == 0
  expect stdout.out.utf8_lossy().trim_end() == """
    fault(division_by_zero)
      frame 0: main, line 13: i = 100000, total = 0
      frame 1: series, line 5: n = 2, answer -> total in frame 0, rest = 0, slot -> rest in frame 1
      frame 2: series, line 5: n = 1, answer -> rest in frame 1, rest = 0, slot -> rest in frame 2
      frame 3: series, line 6: n = 0, answer -> rest in frame 2, rest = 0, slot -> rest in frame 3

    Fix the division, and rename a variable:
    can't swap series:
      frame 1, line 5: rest is removed, but answer in frame 2 still points at it
      frame 2, line 5: rest is removed, but answer in frame 3 still points at it
      frame 2, line 5: rest is removed, but an operand in frame 3 still points at it

    Fix the division, and add a variable:
    swapped
      frame 0: main, line 13: i = 100000, total = 0
      frame 1: series, line 6: n = 2, answer -> total in frame 0, spare = 0, rest = 0, slot -> rest in frame 1
      frame 2: series, line 6: n = 1, answer -> rest in frame 1, spare = 0, rest = 0, slot -> rest in frame 2
      frame 3: series, line 7: n = 0, answer -> rest in frame 2, spare = 0, rest = 0, slot -> rest in frame 3
    printed(60)
    printed(90)
    printed(110)
    finished(110)
    """
}
