// One plane of the lattice.
//
// The sites are stored in lines that run along the cube's long diagonal. Bonds that are one step
// apart along that diagonal never have ends that are neighbors, whichever way they point. So a
// whole line of swaps can be decided at once, and each of its neighbors is another run of words.
//
// The site at `at` on line `line` of plane `plane` has x = plane + at, y = line + at and z = at,
// modulo the edge. So a step in x leads to the next plane, a step in y to the next line, and a step
// down in z to the next plane, the next line and the position before.
part proofs/layout, proofs/offers, proofs/visits

import ./choices { Position, skipped }
import ./course { Bonds, Course, site_at }
import ./cube { sum_to, wrapped }
import ./model { is_b }
import ./plain { Crystal }
import ./slopes
import ./physics { Axis, Chances, Edge, sample_count }
import ./rows { Row, lanes, load, row, store }
import ./swaps { Batch, Offers, Sites, SlicedChances, batch_size, max_depth }

// `words` has the lines one after another, each starting on a whole vector. A line has copies of
// its last two sites before it, and of its first after it, so it can be read from a shifted start.
//
// `numbers_per_row` is about how many numbers a row compared with a chance in the last
// visit. It only affects the speed.
pub type Plane {
  pub readonly edge: Edge,
  words: List<u64>,
  numbers_per_row: Int = lanes * sample_count,
}
  // The margins are always true copies.
  claim @words.is_empty() or is_laid_out(@words, @edge)

// False while its sites are lent out.
pub fn Plane.has_sites(self) -> Bool { not @words.is_empty() }

// The word of the site at `at` on a line. Both numbers wrap.
pub spec fn Plane.word(self, line: Int, at: Int) -> u64 { site_word(@words, @edge, line, at) }

pub spec fn Plane.b_count(self, sample: Int) -> Int {
  sum_to(@edge, line => @b_in_line(line, sample))
}

pub spec fn Plane.b_in_line(self, line: Int, sample: Int) -> Int {
  sum_to(@edge, at => Int(has_bit(@word(line, at), sample)))
}

// Whether one sample of this is a given plane of the model's crystal.
pub spec fn Plane.shows(self, view: View) -> Bool { @has_sites() and view.is_in(@words, @edge) }

inline fn stride(edge: Edge) -> Int { (edge + 3).round_up(lanes) }

// Where a line's first site is in `words`.
type Start = Int where lanes <= it < 1 << 21

// The vector at each end is for the first line's margin, and for reading past the last line.
pub fn Plane.new(edge: Edge) -> Plane {
  claim result.edge == edge, result.has_sites()
  claim every line in 0..edge {
    every at in 0..edge { result.word(line, at) == 0 }
  }

  words = List.filled(edge * stride(edge) + 2 * lanes, u64(0))
  proof starts_blank(words, edge)
  Plane { edge, words }
}

// Has `change` edit one line's sites.
pub inline fn Plane.edit_line(edit self, line: Int, change: fn(edit [u64])) {
  require @has_sites()

  spec before = @words
  start = @start(line)
  change(edit @words[start..start + @edge])
  refresh_margins(edit @words, start, @edge)
  proof stays_laid_out(before, @words, @edge, line, line)
}

// Moves the plane out without copying it. What's left has no sites, until it's put back.
pub fn Plane.lend(edit self) -> Plane {
  claim result == old self, not @has_sites()

  Plane { edge: @edge, words: replace(edit @words, []), numbers_per_row: @numbers_per_row }
}

pub inline fn Plane.line(self, line: Int) -> [u64] {
  claim result.size == @edge, every at in 0..@edge { result[at] == @word(line, at) }

  start = @start(line)
  @words[start..start + @edge]
}

// Returns the sites from `at` on, and padding after the line's end. The line's number wraps.
pub inline fn Plane.row(self, line: Int, at: Int) -> Row {
  require -2 <= at < @edge
  claim every k in 0..lanes {
    if at + k < @edge { result[k] == @word(line, at + k) }
  }

  prove every k in 0..lanes {
    if @has_sites() and at + k < @edge {
      word_at(@words, first_word(@edge, line) + at + k) == @word(line, at + k)
    }
  } by {
    margins_wrap(@words, @edge, line, at + k)
  }

  load(@words, @start(line) + at)
}

inline fn Plane.start(self, line: Int) -> Start { line_start(line, @edge) }

inline fn line_start(line: Int, edge: Edge) -> Start {
  claim result == first_word(edge, line)

  wrap(line, edge) * stride(edge) + lanes
}

inline fn refresh_margins(edit words: [u64], start: Start, edge: Edge) {
  claim is_refreshed(old words, words, start, edge)

  words[start + edge] = words[start]
  words[start - 1] = words[start + edge - 1]
  words[start - 2] = words[start + edge - 2]
}

// Offers a swap across every bond that starts in `here`. `first` is the first offer's position.
pub fn visit(
  before: Plane,
  edit here: Plane,
  edit next: Plane,
  after: Plane,
  chances: SlicedChances,
  first: Position,
) {
  require before.edge == here.edge, next.edge == here.edge, after.edge == here.edge
  require here.has_sites(), before.has_sites(), next.has_sites(), after.has_sites()

  // In every sample, it does what the model does, one offer at a time.
  claim every view: View {
    if before.shows(view.beside(-1))
        and (old here).shows(view)
        and (old next).shows(view.beside(1))
        and after.shows(view.beside(2)) {
      visited = view.after_lines(chances.whole(), first, view.crystal.edge)
      here.shows(visited) and next.shows(visited.beside(1))
    }
  }

  claim here.edge == old here.edge, next.edge == old next.edge, here.has_sites(), next.has_sites()

  edge = here.edge
  numbers = here.numbers_per_row
  edit own = here.words
  edit other = next.words

  // A straggler costs about three digits, so a digit pays if it settles a third of one per row.
  // There are few to settle if one ingredient is scarce, or the two have separated.
  here.numbers_per_row = if chances.are_all_zero {
    _ = visit_words<1>(before.words, edit own, edit other, after.words, edge, chances, first)
    numbers
  } else if numbers < 16 {
    visit_words<4>(before.words, edit own, edit other, after.words, edge, chances, first)
  } else if numbers < 85 {
    visit_words<7>(before.words, edit own, edit other, after.words, edge, chances, first)
  } else {
    visit_words<max_depth>(before.words, edit own, edit other, after.words, edge, chances, first)
  }
}

// Gives each row `depth` digits, and returns an estimate of `numbers_per_row`.
simd fn visit_words<depth>(
  before: [u64],
  edit here: [u64],
  edit next: [u64],
  after: [u64],
  edge: Edge,
  chances: SlicedChances,
  first: Position,
) -> Int {
  spec start = Reach { before, here: old here, next: old next, after, edge }
  require before.size == here.size, next.size == here.size, after.size == here.size
  proved require 1 <= depth <= max_depth, start.is_laid_out()
  claim is_laid_out(here, edge), is_laid_out(next, edge)
  claim start.leads_to(Reach { ..start, here, next }, chances.whole(), first, edge)

  var batch = Batch.new(), position = first
  var previous = line_start(-1, edge), own = line_start(0, edge), following = line_start(1, edge)
  for number in 0..edge {
    invariant is_laid_out(here, edge), is_laid_out(next, edge)
    invariant previous == first_word(edge, number - 1), own == first_word(edge, number)
    invariant following == first_word(edge, number + 1)
    invariant position == skipped(first, 3 * edge * number)
    invariant start.leads_to(Reach { ..start, here, next }, chances.whole(), first, number)

    last = line_start(number + 2, edge)

    // This one test stands in for a guard on every load and store.
    if max(max(previous, own), max(following, last)) + edge + lanes > here.size {
      panic("a plane is too short")
    }

    line = Line {
      before,
      after,
      starts: [previous, own, following, last],
      edge,
      chances,
      number: proof_only(number),
    }

    spec x = line.offering(:x, here, next, position)
    line.offer<depth>(:x, edit here, edit next, edit batch, edit position)
    spec y = line.offering(:y, here, next, position)
    line.offer<depth>(:y, edit here, edit next, edit batch, edit position)
    spec z = line.offering(:z, here, next, position)
    line.offer<depth>(:z, edit here, edit next, edit batch, edit position)
    proof {
      start.takes_a_line(first, x, y, z, Reach { ..start, here, next })
      choices.skips_add(first, 3 * edge * number, edge)
      choices.skips_add(first, 3 * edge * number + edge, edge)
    }

    (previous, own, following) = (own, following, last)
  }

  (batch.stragglers << depth) / (3 * edge * edge.ceil_div(lanes))
}

// What a line's offers only read. `starts` has the line before it, itself and the next two.
type Line {
  before: [u64],
  after: [u64],
  starts: [Start; 4],
  edge: Edge,
  chances: read SlicedChances,
  number: ProofOnly<Int>,
}

// Offers a swap across each of the line's bonds along one axis.
inline fn Line.offer<depth>(
  self,
  axis: Axis,
  edit here: [u64],
  edit next: [u64],
  edit batch: Batch,
  edit position: Position,
) {
  spec call = @offering(axis, old here, old next, old position)
  proved require 1 <= depth <= max_depth, call.is_for(self, axis)
  claim call.leaves(0, here), call.leaves(1, next)
  claim position == skipped(old position, @edge)

  spec var progress = Progress { done: 0, batch, depth }
  proof call.begins(progress)
  for from in 0..@edge by batch_size {
    invariant progress.done == from, progress.pending == 0, call.has_made(progress, here, next)

    count = min(@edge - from, batch_size)
    proof call.stays(progress, Progress { done: from, from, batch, depth }, here, next)
    pending = @decide<depth>(
      axis,
      edit here,
      edit next,
      edit batch,
      position,
      from,
      count,
      proof_only(call),
    )

    // No number is below zero.
    if not @chances.are_all_zero {
      @settle<depth>(
        axis,
        edit here,
        edit next,
        edit batch,
        position,
        from,
        pending,
        proof_only(call),
        proof_only(from + count),
      )
    } else {
      proof call.needs_no_settling(
        Progress { done: from + count, from, pending, batch, depth },
        here,
        next,
      )
    }

    spec progress = Progress { done: from + count, from, batch, depth }
    position = choices.skip_offers(position, count)
  }

  spec (flipped_here, flipped_next) = (here, next)

  // The first swap along z changed a margin, which stands for the last site.
  if axis is :z { next[@seconds(axis) + @edge] = next[@seconds(axis)] }
  refresh_margins(edit here, @starts[1], @edge)
  match axis {
    :x => refresh_margins(edit next, @starts[1], @edge)
    :y => refresh_margins(edit here, @starts[2], @edge)
    :z => refresh_margins(edit next, @starts[2], @edge)
  }

  proof {
    near_lines_are_apart(@edge, @number)
    call.ends_here(progress, flipped_here, flipped_next, here)
    call.ends_next(progress, flipped_here, flipped_next, next)
  }
}

// Where the bonds' second sites start.
inline fn Line.seconds(self, axis: Axis) -> Int {
  match axis {
    :x => @starts[1]
    :y => @starts[2]
    :z => @starts[2] - 1
  }
}

// Makes a batch's swaps a row at a time. Returns a bit for each offer that needs `settle`.
inline fn Line.decide<depth>(
  self,
  axis: Axis,
  edit here: [u64],
  edit next: [u64],
  edit batch: Batch,
  first: Position,
  from: Int,
  count: Int,
  call: ProofOnly<Offering>,
) -> u64 {
  proved require 1 <= depth <= max_depth,
    call.is_for(self, axis),
    first == skipped(call.first, from)
  proved require 0 <= from, 0 < count <= batch_size, from + count <= @edge
  proved require call.has_made(Progress { done: from, from, batch, depth }, here, next)
  claim call.has_made(
    Progress { done: from + count, from, pending: result, batch, depth },
    here,
    next,
  )
  claim every i in 0..batch_size {
    if has_bit(result, i) { i < count and batch.slot(i).is_sloped() }
  }

  var positions = choices.row_from(first), pending: u64 = 0
  spec var done = 0
  for i in 0..count by lanes {
    invariant done == i
    invariant call.has_made(Progress { done: from + done, from, pending, batch, depth }, here, next)
    invariant every j in 0..batch_size {
      if has_bit(pending, j) { j < done and batch.slot(j).is_sloped() }
    }

    invariant every k in 0..lanes { positions[k] == skipped(first, i + k) }

    at = from + i
    if axis is :x { @after.prefetch(@starts[3] + at) }
    spec before = Progress { done: at, from, pending, batch, depth }
    spec (old_here, old_next) = (here, next)
    offers = Origin {
      before: @before,
      here,
      next,
      after: @after,
      starts: @starts,
      along: at,
    }.offers(axis, proof_only(@edge), @number)

    (flips, unsettled) = batch.decide<depth>(offers, @chances, positions, i, count)
    pending |= unsettled
    spec done = min(i + lanes, count)

    // Two atoms that differ are swapped by flipping both.
    @store(axis, edit here, edit next, at, offers, flips, call)
    proof call.takes_a_row(
      before,
      Progress { done: from + done, from, pending, batch, depth },
      old_here,
      old_next,
      here,
      next,
      offers,
      positions,
      flips,
      unsettled,
    )
    prove every k in 0..lanes {
      skipped(positions[k], lanes) == skipped(first, i + lanes + k)
    } by {
      choices.skips_add(first, i + k, lanes)
    }

    positions = row(k => choices.skip_offers(positions[k], lanes))
  }

  pending
}

inline fn Line.store(
  self,
  axis: Axis,
  edit here: [u64],
  edit next: [u64],
  at: Int,
  offers: Offers,
  flips: Row,
  call: ProofOnly<Offering>,
) {
  proved require call.is_for(self, axis)
  proved require every k in 0..lanes {
    offers.first[k] == word_at(here, call.firsts() + at + k)
      and offers.second[k] == word_at(if axis is :y { here } else { next }, call.seconds() + at + k)
  }

  claim call.is_step(old here, old next, here, next, at, flips)

  proof near_lines_are_apart(@edge, @number)
  store(edit here, @starts[1] + at, row(k => offers.first[k] ^ flips[k]))
  second = row(k => offers.second[k] ^ flips[k])
  if axis is :y {
    store(edit here, @seconds(axis) + at, second)
  } else {
    store(edit next, @seconds(axis) + at, second)
  }
}

// Corrects the swaps of the offers that `decide` left pending.
inline fn Line.settle<depth>(
  self,
  axis: Axis,
  edit here: [u64],
  edit next: [u64],
  edit batch: Batch,
  first: Position,
  from: Int,
  pending: u64,
  call: ProofOnly<Offering>,
  done: ProofOnly<Int>,
) {
  proved require 1 <= depth <= max_depth,
    call.is_for(self, axis),
    first == skipped(call.first, from)
  proved require 0 <= from,
    done <= @edge,
    every i in 0..batch_size {
      if has_bit(pending, i) { from + i < done }
    }

  proved require call.has_made(Progress { done, from, pending, batch, depth }, here, next)
  claim call.has_made(Progress { done, from, batch, depth }, here, next)

  var left = pending
  while left != 0 {
    invariant call.has_made(Progress { done, from, pending: left, batch, depth }, here, next)

    spec before = Progress { done, from, pending: left, batch, depth }
    spec (old_here, old_next) = (here, next)
    proof drops_lowest(left)
    i = left.trailing_zeros()
    left &= left - 1
    flips = batch.settle<depth>(i, @chances, choices.skip_offers(first, i))
    here[@starts[1] + from + i] ^= flips
    second = @seconds(axis) + from + i
    if axis is :y { here[second] ^= flips } else { next[second] ^= flips }
    proof {
      near_lines_are_apart(@edge, @number)
      prove call.is_step(old_here, old_next, here, next, from + i, [flips])
      call.settles_one(
        before,
        Progress { done, from, pending: left, batch, depth },
        old_here,
        old_next,
        here,
        next,
        i,
        flips,
      )
    }
  }
}

// A row of sites in `here`, and the planes and lines that are within reach of its bonds.
type Origin {
  before: [u64],
  here: [u64],
  next: [u64],
  after: [u64],
  starts: [Start; 4],
  along: Int,
}

// Finds the sites around a row of bonds. The second site of each is one step along x or y, or one
// step down z.
inline fn Origin.offers(self, axis: Axis, edge: ProofOnly<Edge>, line: ProofOnly<Int>) -> Offers {
  spec reach = Reach { before: @before, here: @here, next: @next, after: @after, edge }
  proved require are_starts(@starts, edge, line)
  claim every k in 0..lanes { result.sites(k) == reach.sites(line, @along + k, axis) }
  claim every k in 0..lanes {
    result.first[k] == reach.word(line, @along + k, 0, 0, 0)
      and result.second[k]
        == reach.word(line, @along + k, Int(axis is :x), Int(axis is :y), -Int(axis is :z))
  }

  match axis {
    :x => Offers {
      first: @at(0, 0, 0),
      second: @at(1, 0, 0),
      around_first: [@at(-1, 0, 0), @at(0, 1, 0), @at(0, -1, 0), @at(0, 0, 1), @at(0, 0, -1)],
      around_second: [@at(2, 0, 0), @at(1, 1, 0), @at(1, -1, 0), @at(1, 0, 1), @at(1, 0, -1)],
    }
    :y => Offers {
      first: @at(0, 0, 0),
      second: @at(0, 1, 0),
      around_first: [@at(0, -1, 0), @at(1, 0, 0), @at(-1, 0, 0), @at(0, 0, 1), @at(0, 0, -1)],
      around_second: [@at(0, 2, 0), @at(1, 1, 0), @at(-1, 1, 0), @at(0, 1, 1), @at(0, 1, -1)],
    }
    :z => Offers {
      first: @at(0, 0, 0),
      second: @at(0, 0, -1),
      around_first: [@at(0, 0, 1), @at(1, 0, 0), @at(-1, 0, 0), @at(0, 1, 0), @at(0, -1, 0)],
      around_second: [@at(0, 0, -2), @at(1, 0, -1), @at(-1, 0, -1), @at(0, 1, -1), @at(0, -1, -1)],
    }
  }
}

// Returns the sites that are at this offset from each of the row's.
inline fn Origin.at(self, x: Int, y: Int, z: Int) -> Row {
  start = @starts[1 + y - z] + @along + z
  match x - z {
    -1 => load(@before, start)
    0 => load(@here, start)
    1 => load(@next, start)
    else => load(@after, start)
  }
}

// The same as `floor_mod`, without dividing, for a number that's at most one lap out.
pub inline fn wrap(at: Int, size: Int) -> Int {
  require -size <= at < 2 * size

  if at < 0 { at + size } else if at >= size { at - size } else { at }
}
