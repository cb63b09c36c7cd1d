type Step = take_slot | free_slot(u8)

test "the chain agrees with a plain stack of free slots" (steps: List<Step>) {
  layout = Layout.choose(page_size / 4, 1) else panic("it fits")
  var slab = Slab.new(0, layout), free: List<u32> = [3, 2, 1, 0], taken = List<u32>()
  for serial, step in steps {
    match step {
      :take_slot => if free.pop() is some(slot) {
        expect slab.take_slot(u64(serial)) == slot
        expect slab.slots[slot] == serial
        taken.push(slot)
      }
      :free_slot(pick) => if not taken.is_empty() {
        slot = taken.swap_remove(Int(pick) % taken.size)
        slab.free_slot(slot)
        free.push(slot)
      }
    }

    expect slab.in_use == taken.size and slab.is_full() == free.is_empty()
  }
}
