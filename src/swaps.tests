import random
import ./plain

// The twelve words of an offer are its two sites, five neighbors of the first and five of the
// second.
fn decide_all(sites: [[u64; 12]], chances: Chances, first: Position) -> List<u64> {
  swaps = decide_at<max_depth>(sites, chances, first)
  expect decide_at<1>(sites, chances, first) == swaps
  expect decide_at<4>(sites, chances, first) == swaps
  expect decide_at<7>(sites, chances, first) == swaps
  swaps
}

fn decide_at<depth>(sites: [[u64; 12]], chances: Chances, first: Position) -> List<u64> {
  sliced = SlicedChances.new(chances)
  var batch = Batch.new(), swaps = List<u64>(), pending: u64 = 0
  for at in 0..sites.size by lanes {
    words = List.filled_by(12, i => row(k => sites[at + k][i]))
    offers = Offers {
      first: words[0],
      second: words[1],
      around_first: [words[2], words[3], words[4], words[5], words[6]],
      around_second: [words[7], words[8], words[9], words[10], words[11]],
    }

    positions = choices.row_from(choices.skip_offers(first, at))
    (accepted, unsettled) = batch.decide<depth>(offers, sliced, positions, at, sites.size)
    swaps.extend(accepted)
    pending |= unsettled
  }

  for i in 0..sites.size {
    if is_set(pending, i) {
      swaps[i] ^= batch.settle<depth>(i, sliced, choices.skip_offers(first, i))
    }
  }

  swaps
}

fn is_set(word: u64, sample: Int) -> Bool { (word >> sample) & 1 == 1 }

fn unlike_bonds(site: u64, neighbors: [u64], sample: Int) -> Int {
  neighbors.count(neighbor => is_set(neighbor, sample) != is_set(site, sample))
}

fn bonds_added_by_swap(words: [u64; 12], sample: Int) -> Int {
  before = unlike_bonds(words[0], words[2..7], sample) + unlike_bonds(words[1], words[7..], sample)
  after = unlike_bonds(words[1], words[2..7], sample) + unlike_bonds(words[0], words[7..], sample)
  after - before
}

// All 4,096 ways to fill the twelve sites, in 64 offers.
fn every_neighborhood() -> List<[u64; 12]> {
  List.filled_by(64, offer => {
    var words = [u64(0); 12]
    for sample in 0..64 {
      for i in 0..12 { words[i] |= u64(((offer * 64 + sample) >> i) & 1) << sample }
    }

    words
  })
}

fn expect_plain_verdicts(sites: [[u64; 12]], chances: Chances, first: Position) {
  for at, swapped in decide_all(sites, chances, first) {
    for sample in 0..64 {
      number = choices.number(choices.skip_offers(first, at), sample)
      moves = is_set(sites[at][0], sample) != is_set(sites[at][1], sample)
      accepted = plain.accepts(chances, bonds_added_by_swap(sites[at], sample) / 2, number)
      expect is_set(swapped, sample) == (moves and accepted)
    }
  }
}

test "every neighborhood gets the plain rule's verdict" (uphill: [u32; 5], first: Position) {
  expect_plain_verdicts(every_neighborhood(), Chances { uphill }, first)
}

// Random numbers almost never agree with a chance for 32 digits, so this sets the chance from one.
test "a number that's next to its chance is compared to the last digit" (seed: u32) {
  var rng = random.new(seed)
  sites = List.filled_by(lanes, _ => {
    var words = [u64(0); 12]
    for edit word in words { word = rng.next() }
    words
  })

  first = rng.next()
  for offset in -1..=1 {
    number = choices.number(choices.skip_offers(first, rng.below(lanes)), rng.below(64))
    expect_plain_verdicts(sites, Chances { uphill: [u32.wrap(Int(number) + offset); 5] }, first)
  }
}

test "at zero temperature no swap goes uphill, and every downhill one is taken" (first: Position) {
  sites = every_neighborhood()
  for at, swapped in decide_all(sites, Chances.new(12, 0), first) {
    for sample in 0..64 {
      added = bonds_added_by_swap(sites[at], sample)
      if added != 0 { expect is_set(swapped, sample) == (added < 0) }
    }
  }
}

test "every set of sizes has a recipe" {
  sizes = u64(each(0..32))
  recipe = Recipe.new(sizes)
  terms = terms_of(each_size)
  expect (terms[recipe.one / lanes] ^ terms[recipe.other / lanes] ^ recipe.invert) & 31 == sizes
}
