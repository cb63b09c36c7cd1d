// Boots the toy kernel with only four pages, and shows what the allocator does as they run short.

import ./kernel { Kernel }

fn show(kernel: Kernel, event: Str) { Console.print("{event}\n{kernel.slab_info()}\n") }

fn main() {
  var kernel = Kernel.boot(4)
  init = kernel.spawn()
  timer = kernel.set_timer(init, 100)
  tasks = List.filled_by(39, _ => kernel.spawn())
  show(kernel, "40 tasks and a timer use every page.")

  _ = kernel.open_pipe("hello") catch e {
    Console.print("A pipe needs two pages, and nothing can be spared: {e}.\n")
  }

  for task in tasks { kernel.exit(task) }
  pipe = kernel.open_pipe("hello")
  show(kernel, "39 tasks exit. Now the pipe opens, because a callback reaps zombies to make room.")

  Console.print("The pipe says {kernel.peek(pipe).utf8_lossy()}.")
  if kernel.fire(timer) is some(pid) { Console.print("The timer wakes task {pid}.") }
  kernel.allocator.free(tasks[38]) catch e {
    Console.print("Freeing a reaped task again is refused: {e}.\n")
  }

  kernel.exit(init)
  kernel.close_pipe(pipe)
  kernel.shut_down()
  show(kernel, "After a shutdown, every slab has been released.")
}
