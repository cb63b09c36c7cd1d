// Callbacks and queries that several files of tests share.

import slab { Allocator, CacheId, Occupancy }

// How many objects have been constructed, and the bytes of each one that has been destroyed.
pub data Ledger { constructed: u8 = 0, destroyed: List<List<u8>> = [] }

// A test's kernel needs a ledger in order to use the two callbacks below.
pub trait KeepsLedger { edit_ledger(edit self, change: fn(edit Ledger)) }

// Fills the first object that's constructed with 1s, the second with 2s, and so on.
pub fn number<Kernel: KeepsLedger>(edit kernel: Kernel, edit object: [u8]) {
  kernel.edit_ledger((edit ledger) => {
    ledger.constructed += 1
    object.fill(ledger.constructed)
  })
}

pub fn note_destroyed<Kernel: KeepsLedger>(edit kernel: Kernel, edit object: [u8]) {
  kernel.edit_ledger((edit ledger) => ledger.destroyed.push(copy object))
}

pub fn Ledger.destroyed_numbers(self) -> List<u8> { @destroyed.map(object => object[0]) }

// Returns a cache's empty, partial and full slabs.
pub fn lists<Kernel>(allocator: Allocator<Kernel>, cache: CacheId) -> List<List<Int>> {
  Occupancy.all.map(list => allocator.slabs(cache, list))
}
