// Why `Line.offer` flips just the sites that the verdicts say, and leaves the margins true.
part of planes

// The words of the four planes that a visit reaches.
pub spec data Reach { before: [u64], here: [u64], next: [u64], after: [u64], edge: Edge }

spec fn Reach.plane(self, offset: Int) -> [u64] {
  match offset {
    -1 => @before
    0 => @here
    1 => @next
    else => @after
  }
}

spec fn Reach.is_laid_out(self) -> Bool {
  is_laid_out(@before, @edge)
    and is_laid_out(@here, @edge)
    and is_laid_out(@next, @edge)
    and is_laid_out(@after, @edge)
}

// The word that's read for the site at an offset from one on a line.
spec fn Reach.word(self, line: Int, at: Int, x: Int, y: Int, z: Int) -> u64 {
  word_at(@plane(x - z), first_word(@edge, line + y - z) + at + z)
}

// Which words decide a bond's swap. `Offering.judges_like_the_model` shows that they're the right
// ones.
spec fn Reach.sites(self, line: Int, at: Int, axis: Axis) -> Sites {
  opaque
  (x, y, z) = (Int(axis is :x), Int(axis is :y), -Int(axis is :z))
  Sites {
    first: @word(line, at, 0, 0, 0),
    second: @word(line, at, x, y, z),
    around_first: @five(line, at, 0, 0, 0, axis, -1),
    around_second: @five(line, at, x, y, z, axis, 1),
  }
}

// One neighbor of an end is in line with the bond, and four are across it.
spec fn Reach.five(
  self,
  line: Int,
  at: Int,
  x: Int,
  y: Int,
  z: Int,
  axis: Axis,
  outward: Int,
) -> [u64; 5] {
  (east, west) = (@word(line, at, x + 1, y, z), @word(line, at, x - 1, y, z))
  (north, south) = (@word(line, at, x, y + 1, z), @word(line, at, x, y - 1, z))
  (up, down) = (@word(line, at, x, y, z + 1), @word(line, at, x, y, z - 1))
  match axis {
    :x => [if outward > 0 { east } else { west }, north, south, up, down]
    :y => [if outward > 0 { north } else { south }, east, west, up, down]
    :z => [if outward > 0 { down } else { up }, east, west, north, south]
  }
}

// A call of `Line.offer`, with the planes as it found them.
spec data Offering { reach: Reach, line: Int, axis: Axis, chances: SlicedChances, first: Position }

spec fn Line.offering(self, axis: Axis, here: [u64], next: [u64], first: Position) -> Offering {
  Offering {
    reach: Reach { before: @before, here, next, after: @after, edge: @edge },
    line: @number,
    axis,
    chances: @chances,
    first,
  }
}

spec fn are_starts(starts: [Start; 4], edge: Edge, line: Int) -> Bool {
  starts[0] == first_word(edge, line - 1)
    and starts[1] == first_word(edge, line)
    and starts[2] == first_word(edge, line + 1)
    and starts[3] == first_word(edge, line + 2)
}

spec fn Offering.is_for(self, line: Line, axis: Axis) -> Bool {
  self == line.offering(axis, @reach.here, @reach.next, @first)
    and are_starts(line.starts, line.edge, line.number)
    and @reach.is_laid_out()
}

spec fn Offering.verdict(self, at: Int) -> u64 {
  opaque
  @reach.sites(@line, at, @axis).verdict(@chances.whole(), skipped(@first, at))
}

spec fn Offering.firsts(self) -> Int { first_word(@reach.edge, @line) }

spec fn Offering.seconds(self) -> Int {
  first_word(@reach.edge, @line + Int(@axis is not :x)) - Int(@axis is :z)
}

// The first `done` offers have been decided, and `pending` has those from `from` on that are still
// to be settled.
spec data Progress { done: Int, from: Int = 0, pending: u64 = 0, batch: Batch, depth: Int }

// What has been flipped so far at the two ends of a bond.
spec fn Offering.flips(self, progress: Progress, at: Int) -> u64 {
  opaque

  claim if not (0 <= at < progress.done) { result == 0 }
  claim if 0 <= at < progress.done and not has_bit(progress.pending, at - progress.from) {
    result == @verdict(at)
  }

  if not (0 <= at < progress.done) { return 0 }
  if not has_bit(progress.pending, at - progress.from) { return @verdict(at) }
  @verdict(at)
    ^ progress.batch.slot(at - progress.from).owed(progress.depth, @chances, skipped(@first, at))
}

spec fn Offering.has_made(self, progress: Progress, here: [u64], next: [u64]) -> Bool {
  opaque

  claim if result {
    here.size == @reach.here.size and next.size == @reach.next.size
  }

  here.size == @reach.here.size
    and next.size == @reach.next.size
    and (every j in 0..here.size { here[j] == @here_word(progress, j) })
    and (every j in 0..next.size { next[j] == @next_word(progress, j) })
}

spec fn Offering.here_word(self, progress: Progress, j: Int) -> u64 {
  word_at(@reach.here, j)
    ^ if 0 <= j - @firsts() < @reach.edge {
      @flips(progress, j - @firsts())
    } else if @axis is :y {
      @flips(progress, j - @seconds())
    } else {
      0
    }
}

spec fn Offering.next_word(self, progress: Progress, j: Int) -> u64 {
  word_at(@reach.next, j) ^ if @axis is :y { 0 } else { @flips(progress, j - @seconds()) }
}

proof fn near_lines_are_apart(edge: Edge, line: Int) {
  spec gap = max(edge + 3, lanes)
  claim (first_word(edge, line - 1) - first_word(edge, line)).abs() >= gap
  claim (first_word(edge, line - 1) - first_word(edge, line + 1)).abs() >= gap
  claim (first_word(edge, line) - first_word(edge, line + 1)).abs() >= gap
  claim (first_word(edge, line) - first_word(edge, line + 2)).abs() >= gap
  claim (first_word(edge, line + 1) - first_word(edge, line + 2)).abs() >= gap

  cube.stays_apart(line, edge)
  cube.stays_apart(line + 1, edge)
}

proof fn Offering.begins(self, progress: Progress) {
  require progress.done == 0
  claim @has_made(progress, @reach.here, @reach.next)
}

// The earlier offers have changed none of the words that decide a later one.
proof fn Offering.reads_the_same(self, progress: Progress, here: [u64], next: [u64], at: Int) {
  require @has_made(progress, here, next), progress.done <= at < @reach.edge, 0 <= at
  claim Reach { ..@reach, here, next }.sites(@line, at, @axis) == @reach.sites(@line, at, @axis)

  near_lines_are_apart(@reach.edge, @line)
  now = Reach { ..@reach, here, next }
  prove every j in 0..here.size { here[j] == @here_word(progress, j) }
  prove every j in 0..next.size { next[j] == @next_word(progress, j) }
  unfold now.sites(@line, at, @axis)
  unfold @reach.sites(@line, at, @axis)
  cases @axis
}

// Whether both ends of some bonds, from `at` on, have been flipped in these samples.
spec fn Offering.is_step(
  self,
  here: [u64],
  next: [u64],
  new_here: [u64],
  new_next: [u64],
  at: Int,
  flips: [u64],
) -> Bool {
  new_here.size == here.size
    and new_next.size == next.size
    and (every j in 0..here.size {
      new_here[j]
        == here[j]
          ^ if 0 <= j - @firsts() - at < flips.size {
            flips[j - @firsts() - at]
          } else if @axis is :y {
            word_at(flips, j - @seconds() - at)
          } else {
            0
          }
    })
    and (every j in 0..next.size {
      new_next[j] == next[j] ^ if @axis is :y { 0 } else { word_at(flips, j - @seconds() - at) }
    })
}

proof fn flips_add(word: u64, a: u64, b: u64) {
  claim (word ^ a) ^ b == word ^ (a ^ b), (word ^ a) ^ a == word, word ^ 0 == word, 0 ^ word == word
}

proof fn Offering.steps(
  self,
  before: Progress,
  after: Progress,
  here: [u64],
  next: [u64],
  new_here: [u64],
  new_next: [u64],
  at: Int,
  flips: [u64],
) {
  require @has_made(before, here, next), @is_step(here, next, new_here, new_next, at, flips)
  require 0 <= at, before.done <= after.done <= @reach.edge
  require every k in 0..flips.size { at + k < @reach.edge or flips[k] == 0 }
  require every i in 0..after.done {
    @flips(after, i) == @flips(before, i) ^ word_at(flips, i - at)
  }

  require every k in 0..flips.size { at + k < after.done or flips[k] == 0 }
  require flips.size <= lanes
  claim @has_made(after, new_here, new_next)

  near_lines_are_apart(@reach.edge, @line)
  prove every j in 0..here.size { new_here[j] == @here_word(after, j) } by {
    flips_add(@reach.here[j], @flips(before, j - @firsts()), word_at(flips, j - @firsts() - at))
    flips_add(@reach.here[j], @flips(before, j - @seconds()), word_at(flips, j - @seconds() - at))
    prove @flips(after, j - @firsts())
      == @flips(before, j - @firsts()) ^ word_at(flips, j - @firsts() - at)
    prove @flips(after, j - @seconds())
      == @flips(before, j - @seconds()) ^ word_at(flips, j - @seconds() - at)
  }

  prove every j in 0..next.size { new_next[j] == @next_word(after, j) } by {
    flips_add(@reach.next[j], @flips(before, j - @seconds()), word_at(flips, j - @seconds() - at))
  }
}

// Two ways to say how far the offers have got may mean the same.
proof fn Offering.stays(self, before: Progress, after: Progress, here: [u64], next: [u64]) {
  require @has_made(before, here, next), before.done == after.done <= @reach.edge
  require every i in 0..after.done { @flips(after, i) == @flips(before, i) }
  claim @has_made(after, here, next)
}

proof fn Offering.takes_a_row(
  self,
  before: Progress,
  after: Progress,
  here: [u64],
  next: [u64],
  new_here: [u64],
  new_next: [u64],
  offers: Offers,
  positions: Row,
  flips: Row,
  unsettled: u64,
) {
  spec (at, from, depth) = (before.done, before.from, before.depth)

  require @has_made(before, here, next), @is_step(here, next, new_here, new_next, at, flips)
  require after.from == from, after.depth == depth, after.pending == before.pending | unsettled
  require 0 <= from <= at <= from + batch_size - lanes,
    at < after.done <= min(at + lanes, @reach.edge)
  require every i in 0..batch_size {
    if has_bit(before.pending, i) { from + i < at }
  }

  require every k in 0..lanes {
    offers.sites(k) == Reach { ..@reach, here, next }.sites(@line, at + k, @axis)
  }

  require every k in 0..lanes {
    positions[k] == skipped(skipped(@first, from), at - from + k)
  }

  require every k in 0..lanes {
    if at + k < after.done {
      flips[k] ^ after.batch.slot(at - from + k).owed(depth, @chances, positions[k])
        == offers.sites(k).verdict(@chances.whole(), positions[k])
    } else {
      flips[k] == 0
    }
  }

  require every i in 0..batch_size {
    has_bit(unsettled, i) == (at <= from + i < after.done and after.batch.slot(i).unsettled != 0)
  }

  require every i in 0..at - from { after.batch.slot(i) == before.batch.slot(i) }

  claim @has_made(after, new_here, new_next)

  prove every i in 0..after.done {
    @flips(after, i) == @flips(before, i) ^ word_at(flips, i - at)
  } by {
    flips_add(@flips(before, i), 0, 0)
    if i >= at {
      k = i - at
      slot = after.batch.slot(i - from)
      @reads_the_same(before, here, next, i)
      choices.skips_add(@first, from, i - from)
      flips_add(flips[k], slot.owed(depth, @chances, positions[k]), 0)
      if slot.unsettled == 0 { swaps.nothing_is_owed(slot, depth, @chances, positions[k]) }
    }
  }

  @steps(before, after, here, next, new_here, new_next, at, flips)
}

proof fn drops_lowest(word: u64) {
  require word != 0
  claim has_bit(word, word.trailing_zeros())
  claim every i in 0..64 {
    has_bit(word & (word - 1), i) == (has_bit(word, i) and i != word.trailing_zeros())
  }
}

proof fn Offering.settles_one(
  self,
  before: Progress,
  after: Progress,
  here: [u64],
  next: [u64],
  new_here: [u64],
  new_next: [u64],
  index: Int,
  flips: u64,
) {
  spec at = before.from + index

  require @has_made(before, here, next), @is_step(here, next, new_here, new_next, at, [flips])
  require after == Progress { ..before, pending: after.pending, batch: after.batch }
  require 0 <= at < before.done <= @reach.edge, has_bit(before.pending, index)
  require every i in 0..batch_size {
    has_bit(after.pending, i) == (has_bit(before.pending, i) and i != index)
  }

  require every i in 0..batch_size { after.batch.slot(i) == before.batch.slot(i) }
  require flips == before.batch.slot(index).owed(before.depth, @chances, skipped(@first, at))

  claim @has_made(after, new_here, new_next)

  prove every i in 0..after.done {
    @flips(after, i) == @flips(before, i) ^ word_at([flips], i - at)
  } by {
    flips_add(@verdict(i), flips, 0)
    flips_add(@flips(before, i), 0, 0)
  }

  @steps(before, after, here, next, new_here, new_next, at, [flips])
}

proof fn Offering.needs_no_settling(self, progress: Progress, here: [u64], next: [u64]) {
  spec settled = Progress { ..progress, pending: 0 }

  require @has_made(progress, here, next), progress.done <= @reach.edge, @chances.are_all_zero
  require every i in 0..batch_size {
    if has_bit(progress.pending, i) { progress.batch.slot(i).is_sloped() }
  }

  claim @has_made(settled, here, next)

  prove every i in 0..progress.done { @flips(settled, i) == @flips(progress, i) } by {
    unfold @flips(progress, i)
    if has_bit(progress.pending, i - progress.from) {
      swaps.nothing_is_owed(
        progress.batch.slot(i - progress.from),
        progress.depth,
        @chances,
        skipped(@first, i),
      )
    }
  }
}

// What a whole line of offers does to a site, in a plane that's 0 or 1 on from the line's.
spec fn Offering.flips_at(self, plane: Int, line: Int, at: Int) -> u64 {
  edge = @reach.edge
  if plane == 0 and wrapped(line, edge) == wrapped(@line, edge) { return @verdict(at) }
  is_second = plane == Int(@axis is not :y)
    and wrapped(line, edge) == wrapped(@line + Int(@axis is not :x), edge)
  if is_second { @verdict(wrapped(at + Int(@axis is :z), edge)) } else { 0 }
}

spec fn Offering.leaves(self, plane: Int, words: [u64]) -> Bool {
  opaque

  claim if result { is_laid_out(words, @reach.edge) }

  edge = @reach.edge
  is_laid_out(words, edge) and every line in 0..edge {
    every at in 0..edge {
      site_word(words, edge, line, at)
        == site_word(@reach.plane(plane), edge, line, at) ^ @flips_at(plane, line, at)
    }
  }
}

// Whether `after` is `before` with two lines' margins copied afresh. They may be the same line.
spec fn are_refreshed(before: [u64], after: [u64], a: Int, b: Int, edge: Edge) -> Bool {
  after.size == before.size
    and has_margins(after, a, edge)
    and has_margins(after, b, edge)
    and every at in 0..before.size {
      at - a == edge
        or at - a == -1
        or at - a == -2
        or at - b == edge
        or at - b == -1
        or at - b == -2
        or after[at] == before[at]
    }
}

proof fn Offering.ends_here(self, progress: Progress, here: [u64], next: [u64], mended: [u64]) {
  spec edge = @reach.edge
  spec other = @line + Int(@axis is :y)

  require @reach.is_laid_out(),
    @has_made(progress, here, next),
    progress.done == edge,
    progress.pending == 0
  require are_refreshed(here, mended, @firsts(), first_word(edge, other), edge)

  claim @leaves(0, mended)

  prove every j in 0..here.size { here[j] == @here_word(progress, j) }
  prove differs_only_in(@reach.here, mended, edge, @line, other)
  stays_laid_out(@reach.here, mended, edge, @line, other)
  prove every line in 0..edge {
    every at in 0..edge {
      site_word(mended, edge, line, at)
        == site_word(@reach.here, edge, line, at) ^ @flips_at(0, line, at)
    }
  } by {
    lines_are_apart(edge, line, @line)
    lines_are_apart(edge, line, other)
    prove site_word(mended, edge, line, at) == @here_word(progress, first_word(edge, line) + at)
  }
}

// The first swap along z changed a margin, which stands for the last site.
spec fn Offering.folded(self, next: [u64]) -> [u64] {
  last = @seconds() + @reach.edge
  if @axis is :z and last < next.size { next.with_item_at(last, next[@seconds()]) } else { next }
}

proof fn Offering.ends_next(self, progress: Progress, here: [u64], next: [u64], mended: [u64]) {
  spec edge = @reach.edge
  spec other = @line + Int(@axis is not :x)

  require @reach.is_laid_out(),
    @has_made(progress, here, next),
    progress.done == edge,
    progress.pending == 0
  require if @axis is :y {
    mended == next
  } else {
    is_refreshed(@folded(next), mended, first_word(edge, other), edge)
  }

  claim @leaves(1, mended)

  prove every j in 0..next.size { next[j] == @next_word(progress, j) }
  if @axis is :y {
    prove mended == @reach.next
  } else {
    prove differs_only_in(@reach.next, mended, edge, other, other)
    stays_laid_out(@reach.next, mended, edge, other, other)
  }

  margins_wrap(@reach.next, edge, other, -1)
  prove every line in 0..edge {
    every at in 0..edge {
      site_word(mended, edge, line, at)
        == site_word(@reach.next, edge, line, at) ^ @flips_at(1, line, at)
    }
  } by {
    lines_are_apart(edge, line, other)
  }
}
