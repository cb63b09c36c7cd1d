test "a timer doesn't wake the task that took over a reaped one's record" {
  var kernel = Kernel.boot(2)
  tasks = List.filled_by(16, _ => kernel.spawn())
  timer = kernel.set_timer(tasks[0], 100)
  kernel.exit(tasks[0])
  successor = kernel.spawn()
  expect kernel.allocator.address(successor) == 0
  expect kernel.fire(timer) is none
}

test "a pipe keeps its wait channel until its slab is released" {
  var kernel = Kernel.boot(2)
  kernel.close_pipe(kernel.open_pipe("a long message"))
  pipe = kernel.open_pipe("hi")
  expect kernel.peek(pipe) == "hi".bytes and kernel.tables.channels.keys() == [1]

  kernel.close_pipe(pipe)
  _ = kernel.spawn()
  expect kernel.tables.channels.is_empty()
}
