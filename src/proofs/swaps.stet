// Why `decide` and `settle` together give the model's verdict.
part of swaps

// Whether the term that starts at `start` in `Batch.terms` has a size of step.
spec fn term_has(start: Int, size: Int) -> Bool {
  match start / lanes {
    0 => size is 1 | 3 | 5
    1 => size >= 2
    2 => size >= 4
    3 => size == 4
    4 => size == 3
    else => false
  }
}

spec fn Recipe.gives(self, size: Int) -> Bool {
  (term_has(@one, size) != term_has(@other, size)) != (@invert != 0)
}

spec fn Recipe.is_sound(self) -> Bool {
  @one % lanes == 0 and @other % lanes == 0 and (@invert == 0 or @invert == u64.max_value())
}

spec fn Recipe.is_for(self, by_steps: [u32; 6], place: Int) -> Bool {
  @is_sound() and every size in 1..6 { @gives(size) == digit(by_steps[size], place) }
}

spec fn Sites.slope(self) -> Slope {
  opaque

  claim every sample in 0..64 { slopes.describes(result, sample, @steps(sample)) }

  slopes.slope_of(@first, @around_first, @around_second)
}

spec fn term_at(slope: Slope, start: TermStart) -> u64 { terms_of(slope)[start / lanes] }

proof fn term_is_right(slope: Slope, start: TermStart, sample: Int, steps: Int) {
  require 0 <= sample < 64, -5 <= steps <= 5, slopes.describes(slope, sample, steps)
  claim has_bit(term_at(slope, start), sample) == term_has(start, steps.abs())
}

spec fn Batch.has_terms_of(self, offers: Offers) -> Bool {
  every term in 0..term_count {
    every k in 0..lanes {
      @terms[term * lanes + k] == terms_of(offers.sites(k).slope())[term]
    }
  }
}

// One lane of a row of offers.
spec data Lane { sites: Sites, chances: SlicedChances, offer: Position }

spec fn Lane.size(self, sample: Int) -> Int { @sites.steps(sample).abs() }
spec fn Lane.chance(self, sample: Int) -> u32 { @chances.by_steps[@size(sample)] }

spec fn Recipe.word(self, slope: Slope) -> u64 {
  term_at(slope, @one) ^ term_at(slope, @other) ^ @invert
}

// What a batch remembers of one offer.
pub spec data Slot { odd: u64, two_or_more: u64, four_or_more: u64, unsettled: u64 }

pub spec fn Batch.slot(self, i: Int) -> Slot {
  require 0 <= i < batch_size

  Slot {
    odd: @odd[i],
    two_or_more: @two_or_more[i],
    four_or_more: @four_or_more[i],
    unsettled: @unsettled[i],
  }
}

spec fn Slot.size(self, sample: Int) -> Int {
  Int(has_bit(@odd, sample))
    + 2 * (Int(has_bit(@two_or_more, sample)) + Int(has_bit(@four_or_more, sample)))
}

// The samples in which `decide` gave the wrong answer.
pub spec fn Slot.owed(self, depth: Int, chances: SlicedChances, offer: Position) -> u64 {
  opaque

  claim every sample in 0..64 {
    has_bit(result, sample) == @owes(depth, chances, offer, sample)
  }

  word_where(64, sample => @owes(depth, chances, offer, sample))
}

spec fn Slot.owes(self, depth: Int, chances: SlicedChances, offer: Position, sample: Int) -> Bool {
  has_bit(@unsettled, sample)
    and rest_is_below(drawn(offer, sample), chances.by_steps[@size(sample)], depth)
}

// The eight digits that follow the first `depth`.
spec fn next_digits(number: u32, depth: Int) -> u32 {
  if 1 <= depth <= max_depth { (number >> (places - lanes - depth)) & 0xff } else { 0 }
}

// This is `number < chance`, if their first `depth` digits are the same.
spec fn rest_is_below(number: u32, chance: u32, depth: Int) -> Bool {
  opaque
  if next_digits(number, depth) == next_digits(chance, depth) { return number < chance }
  next_digits(number, depth) < next_digits(chance, depth)
}

proof fn next_digits_are(found: u64, number: u32, depth: Int) {
  require 1 <= depth <= max_depth
  require every k in 0..64 {
    has_bit(found, k) == (k < lanes and digit(number, depth + lanes - 1 - k))
  }

  claim found == next_digits(number, depth)
}

// A number with only its digits from place `from` up to `to`.
spec fn span(number: u32, from: Int, to: Int) -> u32 {
  opaque
  if not (0 <= from <= to <= max_depth) { return 0 }
  number & (u32.max_value() >> from) & ~(u32.max_value() >> to)
}

// The first digit that differs decides.
proof fn span_grows(a: u32, b: u32, from: Int, to: Int) {
  require 0 <= from < to <= max_depth
  claim (span(a, from, to) == span(b, from, to))
    == (digit(a, from) == digit(b, from) and span(a, from + 1, to) == span(b, from + 1, to)) by bits
  claim (span(a, from, to) < span(b, from, to))
    == if digit(a, from) == digit(b, from) {
      span(a, from + 1, to) < span(b, from + 1, to)
    } else {
      digit(b, from)
    } by bits
}

proof fn span_decides(a: u32, b: u32, depth: Int) {
  require 1 <= depth <= max_depth
  claim (a < b)
    == if span(a, 0, depth) == span(b, 0, depth) {
      rest_is_below(a, b, depth)
    } else {
      span(a, 0, depth) < span(b, 0, depth)
    } by bits
}

// Whether a race has compared the digits from `from` up to `to`, wherever there's a slope.
spec fn Lane.has_raced(self, below: u64, settled: u64, from: Int, to: Int) -> Bool {
  opaque
  every sample in 0..64 { @has_raced_in(sample, below, settled, from, to) }
}

spec fn Lane.has_raced_in(self, sample: Int, below: u64, settled: u64, from: Int, to: Int) -> Bool {
  number = span(drawn(@offer, sample), from, to)
  chance = span(@chance(sample), from, to)
  @size(sample) == 0
    or (has_bit(below, sample) == (number < chance)
      and has_bit(settled, sample) == (number != chance))
}

proof fn Lane.race_goes_on(self, below: u64, settled: u64, place: Int, to: Int) {
  require 0 <= place < to <= max_depth, @has_raced(below, settled, place + 1, to)

  spec chance = @chances.recipes[place].word(@sites.slope())
  spec differs = choices.word_at(@offer, place) ^ chance
  claim @has_raced((differs & chance) | (~differs & below), settled | differs, place, to)

  recipe = @chances.recipes[place]
  prove every sample in 0..64 {
    @has_raced_in(sample, (differs & chance) | (~differs & below), settled | differs, place, to)
  } by {
    term_is_right(@sites.slope(), recipe.one, sample, @sites.steps(sample))
    term_is_right(@sites.slope(), recipe.other, sample, @sites.steps(sample))
    prove recipe.is_for(@chances.by_steps, place)
    prove if @size(sample) != 0 { has_bit(chance, sample) == digit(@chance(sample), place) }
    span_grows(drawn(@offer, sample), @chance(sample), place, to)
  }
}

// What `decide` does with a finished race is right.
proof fn Lane.race_ends(
  self,
  below: u64,
  settled: u64,
  depth: Int,
  above: u64,
  accepted: u64,
  slot: Slot,
) {
  spec slope = @sites.slope()
  spec level = ~(slope.odd | slope.two_or_more)
  spec top = choices.word_at(@offer, 0)
  spec differ = @sites.first ^ @sites.second

  require 1 <= depth <= max_depth
  require @has_raced(below, settled, if @chances.reaches_even { 0 } else { 1 }, depth)
  require above == if @chances.reaches_even { top & level } else { top }
  require accepted == differ & ((~above & (below | level)) ^ slope.downhill)
  require slot.unsettled == differ & ~(level | settled | above), slot.has_slope(slope)

  spec owed = slot.owed(depth, @chances, @offer)
  spec verdict = @sites.verdict(@chances.whole(), @offer)
  claim accepted ^ owed == verdict

  prove every sample in 0..64 { has_bit(accepted ^ owed, sample) == has_bit(verdict, sample) } by {
    number = drawn(@offer, sample)
    chance = @chance(sample)
    steps = @sites.steps(sample)
    span_grows(number, chance, 0, depth)
    span_decides(number, chance, depth)
    prove slopes.describes(slope, sample, steps)
    prove slot.size(sample) == @size(sample)
    prove has_bit(top, sample) == digit(number, 0)
    prove digit(number, 0) == (number >= even_chance)
    prove digit(chance, 0) == (chance >= even_chance)
    prove has_bit(level, sample) == (steps == 0)
    prove @has_raced_in(sample, below, settled, if @chances.reaches_even { 0 } else { 1 }, depth)
    prove model.is_accepted(@chances.whole(), steps, number)
        == ((number < chance) != (steps < 0)) by {
      cases steps
    }

    prove has_bit(owed, sample)
      == (has_bit(slot.unsettled, sample) and rest_is_below(number, chance, depth))
    prove if steps != 0 and not @chances.reaches_even { chance < even_chance }
    cases @chances.reaches_even
  }

  rows.same_bits(accepted ^ owed, verdict)
}

spec fn Slot.has_slope(self, slope: Slope) -> Bool {
  @odd == slope.odd and @two_or_more == slope.two_or_more and @four_or_more == slope.four_or_more
}

// All that decides a row.
spec data RowInputs { offers: Offers, chances: SlicedChances, positions: Row, depth: Int }

spec fn RowInputs.lane(self, k: Int) -> Lane {
  require 0 <= k < lanes

  Lane { sites: @offers.sites(k), chances: @chances, offer: @positions[k] }
}

spec fn RowInputs.has_raced(self, race: Race, from: Int) -> Bool {
  every k in 0..lanes {
    @lane(k).has_raced(race.below[k], race.settled[k], from, @depth)
  }
}

proof fn RowInputs.race_goes_on(
  self,
  batch: Batch,
  place: Int,
  chance: Row,
  before: Race,
  after: Race,
) {
  require 0 <= place < @depth <= max_depth,
    batch.has_terms_of(@offers),
    @has_raced(before, place + 1)

  spec recipe = @chances.recipes[place]

  require every k in 0..lanes {
    chance[k] == batch.terms[recipe.one + k] ^ batch.terms[recipe.other + k] ^ recipe.invert
  }

  require every k in 0..lanes {
    differs = choices.word_at(@positions[k], place) ^ chance[k]
    after.below[k] == (differs & chance[k]) | (~differs & before.below[k])
      and after.settled[k] == before.settled[k] | differs
  }

  claim @has_raced(after, place)

  prove every k in 0..lanes {
    @lane(k).has_raced(after.below[k], after.settled[k], place, @depth)
  } by {
    batch.holds_term(@offers, recipe.one, k)
    batch.holds_term(@offers, recipe.other, k)
    @lane(k).race_goes_on(before.below[k], before.settled[k], place, @depth)
  }
}

proof fn Batch.holds_term(self, offers: Offers, start: TermStart, k: Int) {
  require @has_terms_of(offers), start % lanes == 0, 0 <= k < lanes
  claim @terms[start + k] == term_at(offers.sites(k).slope(), start)
}

// Nothing is below a chance of zero.
pub proof fn nothing_is_owed(slot: Slot, depth: Int, chances: SlicedChances, offer: Position) {
  require slot.unsettled == 0 or (chances.are_all_zero and slot.is_sloped())
  claim slot.owed(depth, chances, offer) == 0

  prove every number: u32 { not rest_is_below(number, 0, depth) }
  prove every sample in 0..64 { not slot.owes(depth, chances, offer, sample) }

  rows.same_bits(slot.owed(depth, chances, offer), 0)
}

pub spec fn Slot.is_sloped(self) -> Bool { @unsettled & ~(@odd | @two_or_more) == 0 }

proof fn lowest_bit(word: u64, bit: u64) {
  require word != 0, bit == word & (0 -% word)
  claim bit != 0 and bit == u64(1) << bit.trailing_zeros() and word & bit != 0
  claim every other: u64 { (other & bit != 0) == has_bit(other, bit.trailing_zeros()) }
}

proof fn one_more_bit(all: u64, left: u64, bit: u64) {
  require left != 0, bit == left & (0 -% left)
  claim (all & ~left) | (bit & (0 -% u64(all & bit != 0))) == all & ~(left & (left - 1)) by bits
}
