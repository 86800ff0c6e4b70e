import system { FakeStdout }

test "a scroll position survives sorting, collapsing, a bad frame and a reload" {
  var stdout = FakeStdout.new()
  with Console = edit stdout { main() }
  expect stdout.out.utf8_lossy() == """
    The first frame
      inbox@0 [lunch@0, taxes@0]
    Scrolled and sorted
      inbox@0 [taxes@40, trip@0, lunch@0]
    Collapsed
      inbox@0 [...]
    A bug lists a message twice
      frame abandoned: a key was used twice in one pass: /inbox/trip
    Reloading
    Back, without lunch
      inbox@0 [taxes@40, trip@0]
      clean up /inbox/lunch
    Closed
    Still closed
      clean up /inbox/taxes
      clean up /inbox/trip
      clean up /inbox

    """
}
