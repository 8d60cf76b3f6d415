import random

fn find(readings: [Reading]) -> Finding {
  var cooling = Cooling.new()
  for reading in readings { cooling.add(reading) }
  cooling.find(314.1)
}

// Each reading has a standard error of about 0.001.
fn find_in(curve: [(Int, F64)]) -> Finding {
  readings = curve.map(((kelvins, mean)) => Reading {
    temperature: Kelvin.units(1000 * kelvins),
    clumping: List.filled_by(64, i => mean + if i % 2 == 0 { 0.008 } else { -0.008 }),
  })

  find(readings)
}

const s_curve: List<(Int, F64)> = [(400, 0.2), (350, 0.25), (300, 0.35), (250, 0.6), (200, 0.75)]

test "it finds the steepest part of an S" { expect find_in(s_curve) == :between(300, 250) }

test "a schedule that stops short of the peak, or starts past it, is unclear" {
  expect find_in(s_curve[..4]) == :unclear
  expect find_in(s_curve[2..]) == :unclear
  expect find_in(s_curve[..each(0, 1)]) == :unclear
}

test "noise isn't a peak" {
  expect find_in([(400, 0.0), (300, -0.002), (299, 0.002), (200, 0.0)]) == :unclear
}

test "steps that are smaller than the noise still show the peak" {
  curve = List.filled_by(300, i => (400 - i, 0.3 + 0.2 * (F64(i - 150) / 60.0).tanh()))
  expect find_in(curve) is :between(warmer, colder) and 290 > warmer > 250 > colder > 210
}

test "a repeated temperature and a later heating change nothing" {
  expect find_in([(400, 0.0)] + s_curve + [(201, 0.1), (200, 0.9)]) == :between(300, 250)
}

test "a jump that's too warm to be separation isn't reported" {
  expect find_in([(900, 0.0), (850, 0.0), (800, 0.09), (750, 0.096)]) == :unclear
}

// The warm readings are a kelvin apart, and each is anything from 0 to 0.2.
test "nothing that happens while it's too warm makes or hides a peak" (warm: List<u8>) {
  start = List.filled_by(warm.size, i => (400 + warm.size - i, 0.2 * F64(warm[i]) / 255.0))
  expect find_in(start + s_curve) == :between(300, 250)
  expect find_in(start + s_curve.map(((kelvins, _)) => (kelvins, 0.2))) == :unclear
}

// Cools from 300 K to 100 K. Each sample scatters around the curve, which gives a mean a standard
// error of about 0.002.
fn find_with_noise(steps: Int, seed: u64, curve: fn(F64) -> F64) -> Finding {
  var rng = random.new(seed), readings = List<Reading>()
  for step in 0..=steps {
    millikelvins = 300_000 - 200_000 * step / steps
    mean = curve(F64(millikelvins) / 1000.0)
    readings.push(Reading {
      temperature: Kelvin.units(millikelvins),
      clumping: List.filled_by(64, _ => mean + 0.016 * rng.normal()),
    })
  }

  find(readings)
}

// Noise can always win by a fluke, so these two have fixed seeds.
test "a noisy curve with no peak has no point of separation, in any number of steps" {
  steps = each(20, 200, 2000, 20_000)
  slope = each(0.0, 0.003)
  for seed in 0..5 {
    expect find_with_noise(steps, u64(seed), kelvins => slope * (300.0 - kelvins)) == :unclear
  }
}

// Noise blurs the top of the peak. The curve is at least half as steep for 26 K on each side of it.
test "a noisy curve's peak is found, in any number of steps" {
  steps = each(20, 200, 2000, 20_000)
  for seed in 0..5 {
    finding = find_with_noise(steps, u64(seed), kelvins => 0.3 * ((200.0 - kelvins) / 30.0).tanh())
    expect finding is :between(warmer, colder) and 226 >= warmer > colder >= 174
  }
}
