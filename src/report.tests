test bar {
  -0.01  => ""
  0.0025 => "▏"
  0.05   => "██▌"
}

expect bar(1.0) == "█".repeat(50)

test "a row has the temperature, the mean, its error and a bar" {
  reading = Reading { temperature: 12.5, clumping: List.filled_by(64, i => 0.2 * F64(i % 2)) }
  expect row(reading) == "     12.5    0.1000  0.0126  █████"
}

test "the speeds are compared per sample" {
  expect race(2s, 5s)
    == "The plain version took 5.00 s for one sample, so this was 160 times as fast."
}

test "a threshold's line has no trailing zeros" {
  setup = Setup { edge: 3, b_count: 1, attraction: 12, seed: 1 }
  expect conclusion(setup, :reached(362.5, 0, 0.1)).lines()[0]
    == "The ingredients separated between 362.5 K and 0 K, where clumping reached 0.1."
}
