// The sites that are waiting for a visit, by index. They're handed out a block at a time, so that
// the visits can go through memory in order, in either direction.

const block_size = 64

pub type Worklist { blocks: List<u64> }

pub spec fn Worklist.has(self, site: Int) -> Bool {
  site >= 0 and has_bit(@blocks.get(site / block_size) else 0, site % block_size)
}

pub fn Worklist.new(site_count: Size) -> Worklist {
  Worklist { blocks: List.filled(site_count.ceil_div(block_size), u64(0)) }
}

pub fn Worklist.block_count(self) -> Int { @blocks.size }

pub fn Worklist.is_empty(self) -> Bool {
  claim if result {
    every site: Size { not @has(site) }
  }

  @blocks.all(block => block == 0)
}

// It takes the condition, since a branch on it would often be mispredicted.
pub inline fn Worklist.add_if(edit self, is_due: Bool, site: Size) {
  claim every other: Size {
    @has(other) == ((old self).has(other) or (is_due and other == site))
  }

  @blocks[site / block_size] |= u64(is_due) << (site % block_size)
}

// Removes and returns the first site that's waiting in a block.
pub inline fn Worklist.next_in(edit self, block: Int) -> Size? {
  claim if result is none { self == old self }
  claim if result is some(site) {
    every other: Size { other == site or @has(other) == (old self).has(other) }
  }

  bits = @blocks[block]
  if bits == 0 { return none }
  @blocks[block] = bits & (bits - 1)
  block * block_size + bits.trailing_zeros()
}

pub inline fn Worklist.drain(edit self, visit: fn(Size)) {
  for block in 0..@block_count() {
    while @next_in(block) is some(site) { visit(site) }
  }
}
