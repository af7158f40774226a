// A tree of seeds. Each random quantity has its own branch, so that drawing more or fewer numbers
// for one of them never shifts another.

import random

pub type Seed { key: u64 }

pub fn Seed.new(number: Int) -> Seed { Seed { key: u64.wrap(number) } }

pub fn Seed.child(self, index: Int) -> Seed {
  // The streams repeat after 2^62 indexes, so the nearest multiple of that goes in too.
  lap = (index +% (1 << 61)) >> 62
  var rng = random.stream(@key, index)
  Seed { key: rng.next() ^ u64.wrap(lap) }
}

// The size goes in first, so that no name's branch grows out of a shorter name's.
pub fn Seed.named(self, name: Str) -> Seed {
  var seed = @child(name.size)
  for byte in name.bytes { seed = seed.child(byte) }
  seed
}

// Returns a number that's at least 0 and less than 1.
pub fn Seed.uniform(self) -> F64 {
  claim 0.0 <= result < 1.0

  var rng = random.new(@key)
  rng.float()
}

pub fn Seed.normal(self) -> F64 {
  var rng = random.new(@key)
  rng.normal()
}

// Returns how much risk a subject can accumulate before an event happens, which is exponential with
// a mean of 1.
pub inline fn Seed.tolerance(self) -> F64 { -(-@uniform()).log1p() }
