// Why clearing.stet can go by counts of objects. Nothing here is compiled.

part of clearing

// Comparing a slab's two counts gives the same answer as looking at each of its objects.
//
// This is a result in its own right, and has to stay although no other proof uses it. The claims in
// clearing.stet go by those counts, and only this shows that a block which qualifies by them has
// nothing but spare objects.
pub proof fn counts_speak_for_objects(caches: Caches, marks: Marks, page: Page) {
  require marks_are_live(caches, marks)
  claim marks.offerable_at(page) <= caches.in_use_at(page)
  claim is_clearable(caches, marks, page) == every slot: u32 {
    if caches.handle_at(Spot { page, slot }) is not none { marks.can_offer(Spot { page, slot }) }
  }

  words = caches.slots_at(page)
  slots = marks.slots_at(page)

  prove every slot, mark in slots {
    if mark.number > 0 {
      marks.has(Spot { page, slot: u32(slot) })
        and caches.cache_at(Spot { page, slot: u32(slot) }) is not none
        and slot < words.size
        and words[slot] <= max_serial
    }
  }

  marked_slots_are_fewer(words, slots, marks.cutoff)
}

proof fn marked_slots_are_fewer(words: [u64], slots: [Mark], cutoff: Int) {
  spec marked = slots.count(mark => 0 < mark.number <= cutoff)
  spec in_use = words.count(word => word <= max_serial)

  require every slot, mark in slots {
    if 0 < mark.number <= cutoff { slot < words.size and words[slot] <= max_serial }
  }

  claim marked <= in_use
  claim (marked == in_use) == every slot, word in words {
    if word <= max_serial { slot < slots.size and 0 < slots[slot].number <= cutoff }
  }

  decreases words.size + slots.size

  last = max(words.size, slots.size) - 1
  if last >= 0 {
    marked_slots_are_fewer(words[..min(last, words.size)], slots[..min(last, slots.size)], cutoff)
  }
}

// Whether a block's cost says if it qualifies, and if so how many objects it has.
spec fn Survey.speaks_for(self, block: Block, caches: Caches, marks: Marks) -> Bool {
  @costs.has(block) == (block.end() <= @page_count())
    and if @costs.has(block) {
      is_candidate(block, @costs) == qualifies(block, caches, marks)
        and if is_candidate(block, @costs) { @costs.of(block) == offer_count(block, marks) }
    }
}

proof fn costs_speak_for_blocks(survey: Survey, caches: Caches, marks: Marks, block: Block) {
  require survey.is_up_to_date(caches, marks)
  claim survey.speaks_for(block, caches, marks)
  claim if survey.costs.has(block) and survey.costs.of(block) < blocked {
    every page: Page {
      if block.has_page(page) { is_clearable(caches, marks, page) }
    }
  }

  cost_is_the_sum(survey.costs, block)
  if survey.costs.has(block) {
    sum_speaks_for_pages(survey, caches, marks, block.start(), block.end())
  }
}

proof fn sum_speaks_for_pages(survey: Survey, caches: Caches, marks: Marks, start: Int, end: Int) {
  spec total = survey.costs.pages()[start..end].sum()
  spec offers = offers_between(marks, start, end)
  spec can_clear = every page: Page {
    if start <= page < end { is_clearable(caches, marks, page) }
  }

  require survey.is_up_to_date(caches, marks) and 0 <= start <= end <= survey.page_count()

  claim if can_clear { total == offers } else { total >= blocked }
  claim 0 <= offers <= max_capacity * (end - start)
  claim (offers > 0) == any page: Page { start <= page < end and marks.offerable_at(page) > 0 }

  decreases end - start

  if start < end { sum_speaks_for_pages(survey, caches, marks, start, end - 1) }
}
