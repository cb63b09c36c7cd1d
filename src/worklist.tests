type SmallSize = Int where 1 <= it <= 9
type Step = add(u8) | pop

test "each index that's added comes off once" (size: SmallSize, is_full: Bool, steps: List<Step>) {
  var list = if is_full { Worklist.full(size) } else { Worklist.empty(size) }
  var is_listed = List.filled(size, is_full)
  for step in steps {
    match step {
      :add(pick) => {
        index = Int(pick) % size
        list.add(u32(index))
        is_listed[index] = true
      }
      :pop => if list.pop() is some(index) {
        expect replace(edit is_listed[index], false)
      } else {
        expect not is_listed.has(true)
      }
    }
  }

  while list.pop() is some(index) { expect replace(edit is_listed[index], false) }
  expect not is_listed.has(true)
}
