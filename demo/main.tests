import system { FakeLog, FakeStdout }

test "the demo tells its story" {
  var stdout = FakeStdout.new()
  code = with Console = edit stdout, Log = FakeLog.new() { main() }
  expect code == 0
  expect stdout.out.utf8_lossy() == """
    40 tasks and a timer use every page.
      cache    in use      full   partial     empty      made  released
      task         40         2         1         0         3         0
      timer         1         0         1         0         1         0
      pipe          0         0         0         0         0         0
      free pages: 0

    A pipe needs two pages, and nothing can be spared: there's no memory for another pipe.

    39 tasks exit. Now the pipe opens, because a callback reaps zombies to make room.
      cache    in use      full   partial     empty      made  released
      task         16         1         0         0         3         2
      timer         1         0         1         0         1         0
      pipe          1         1         0         0         1         0
      free pages: 0

    The pipe says hello.
    The timer wakes task 1.
    Freeing a reaped task again is refused: the handle doesn't refer to an object that's in use.

    After a shutdown, every slab has been released.
      cache    in use      full   partial     empty      made  released
      task          0         0         0         0         3         3
      timer         0         0         0         0         1         1
      pipe          0         0         0         0         1         1
      free pages: 4


    """
}
