import system { FakeLog, FakeStdout }

test "the demo sees the patients in order, and finds the shortest route" {
  var stdout = FakeStdout.new()
  code = with Console = edit stdout, Log = FakeLog.new() { main() }
  expect code == 0
  expect stdout.out.utf8_lossy() == """
    Ben is already waiting
    Next: Unknown 1, Ben, Ada
    Cho has 3 ahead
    Unknown 1 is identified as Dev
    The desk restarts
    Next: Dev, Ada, Ben
    Cho went home
    Dev is seen for: chest pain
    Ada is seen for: headache
    Ben is seen for: broken wrist
    Ash > Bray > Cove > Dale is 9.5 km

    """
}

test "a town that no road leads to has no route" {
  expect shortest_route([Road { start: "Bray", end: "Ash", km: 1.0 }], "Ash", "Bray") is none
}
