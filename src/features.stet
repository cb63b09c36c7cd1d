// Which of the allocator's features are active now. Each gives `free` something more to do.
//
// It's a set with a bit for each, and not three Bools, so that an ordinary `free` can rule them all
// out with one test. Testing each adds up to a tenth to the instructions of ordinary calls.

pub table Feature | bit: u8 {
  // Some kind has asked for its objects to be reset.
  resets          | 1

  // An allocation has got as far as callbacks, of either sort.
  callbacks       | 2

  // An object has been marked, and no free since then has left `Spares` idle.
  spares          | 4
}

pub type Features { bits: u8 = 0 }

pub fn Features.new() -> Features { Features {} }

pub fn Features.has(self, feature: Feature) -> Bool { @bits & feature.bit != 0 }

pub fn Features.is_empty(self) -> Bool {
  claim if result {
    every feature: Feature { not @has(feature) }
  }

  @bits == 0
}

pub fn Features.add(edit self, feature: Feature) {
  claim every other: Feature { @has(other) == (other == feature or (old self).has(other)) }
  claim if (old self).has(feature) { identical(self, old self) }

  @bits |= feature.bit
}

pub fn Features.remove(edit self, feature: Feature) {
  claim every other: Feature { @has(other) == (other != feature and (old self).has(other)) }

  @bits &= ~feature.bit
}
