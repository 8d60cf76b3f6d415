test "no two offers share a word" {
  choices = Choices.new(1, 3)
  var words = Set<u64>()
  for sweep in 0..2 {
    for line in 0..9 {
      for axis in Axis.all {
        first = choices.for_line(sweep, line / 3, line % 3, axis)
        for at in 0..3 {
          for place in 0..places { words.add(digits(skip_offers(first, at), place)) }
        }
      }
    }
  }

  expect words.size == 2 * 27 * 3 * places
}

// The limits are five standard deviations.
test "each sample's numbers are even, and unrelated to any other's" {
  first = Choices.new(1, 3).for_line(0, 0, 0, :x)
  var is_low = List<[Bool; 64]>()
  for at in 0..1200 {
    var row = [false; 64]
    for sample in 0..64 {
      row[sample] = number(skip_offers(first, at), sample) < 1 << 30
    }

    is_low.push(row)
  }

  for one in 0..64 {
    expect (is_low.count(row => row[one]) - 300).abs() < 75
    for other in 0..one {
      expect (is_low.count(row => row[one] and row[other]) - 75).abs() < 42
    }
  }
}

test "the digits are the same when they're made in rows" (first: Position) {
  unfinished = continue_digits<8>(start_digits<8>(row_from(first)))
  for k in 0..lanes {
    expect digits_up_from(first, 15)[k] == digits(first, 15 - k)
    for place in 0..8 {
      expect finish_digit(unfinished[place][k]) == digits(skip_offers(first, k), place)
    }
  }
}
