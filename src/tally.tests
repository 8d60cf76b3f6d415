fn line_of(size: Int, numbers: fn(Int) -> (Row, Row)) -> Tally<line_digits> {
  var line = Tally<line_digits>.new()
  for at in 0..size by lanes {
    (ones, twos) = numbers(at)
    line.add(of_row(ones, twos, size - at))
  }

  line
}

test "a tally has the sum of each sample's numbers" (ones: [u64; 24], twos: [u64; 24], cut: u8) {
  size = Int(cut) % 25
  var tally = Tally<square_digits>.new()
  for _ in 0..3 {
    tally.add(line_of(size, at => (rows.load(ones, at), rows.load(twos, at))))
  }

  for sample, count in tally.counts() {
    low = ones[..size].count(word => (word >> sample) & 1 == 1)
    high = twos[..size].count(word => (word >> sample) & 1 == 1)
    expect count == 3 * (low + 2 * high)
  }
}

test "a tally has room for every bond of the largest plane" {
  full = [u64.max_value(); lanes]
  var tally = Tally<square_digits>.new()
  for _ in 0..1024 { tally.add(line_of(1024, _ => (full, full))) }
  expect tally.counts() == [3 * 1024 * 1024; 64]
}
