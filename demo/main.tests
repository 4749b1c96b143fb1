import system { FakeLog, FakeStdout }

test "the demo prints its rules" {
  var stdout = FakeStdout.new()
  code = with Console = edit stdout, Log = FakeLog.new() { main() }
  expect code == 0
  expect stdout.out.utf8_lossy().lines().join("\n") == """
    Free shipping: big_order or (member and not abroad)
    With no members abroad: member or big_order
    Irrelevant: abroad, coupon, weekend
    Alarm: armed and motion
    Refused: the case [armed=1 motion=0] is true in row 1 and false in row 2
    """
}
