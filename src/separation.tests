// Each reading has a standard error of about 0.001.
fn find_in(curve: [(Int, F64)]) -> Finding {
  readings = curve.map(((kelvins, mean)) => Reading {
    temperature: Kelvin.units(1000 * kelvins),
    clumping: List.filled_by(64, i => mean + if i % 2 == 0 { 0.008 } else { -0.008 }),
  })

  find(readings, 314.1)
}

const s_curve: List<(Int, F64)> = [(400, 0.2), (350, 0.25), (300, 0.35), (250, 0.6), (200, 0.75)]

test "it finds the steepest part of an S" { expect find_in(s_curve) == :between(300, 250) }

test "a schedule that stops short of the peak, or starts past it, is unclear" {
  expect find_in(s_curve[..4]) == :unclear
  expect find_in(s_curve[2..]) == :unclear
  expect find_in(s_curve[..each(0, 1)]) == :unclear
}

test "noise isn't a peak" {
  expect find_in([(400, 0.0), (300, -0.002), (299, 0.002), (200, 0.0)]) == :unclear
}

test "steps that are smaller than the noise still show the peak" {
  curve = List.filled_by(300, i => (400 - i, 0.3 + 0.2 * (F64(i - 150) / 60.0).tanh()))
  expect find_in(curve) is :between(warmer, colder) and 290 > warmer > 250 > colder > 210
}

test "a repeated temperature and a later heating change nothing" {
  expect find_in([(400, 0.0)] + s_curve + [(201, 0.1), (200, 0.9)]) == :between(300, 250)
}

test "a jump that's too warm to be separation isn't reported" {
  expect find_in([(900, 0.0), (850, 0.0), (800, 0.09), (750, 0.096)]) == :unclear
}
