import random
import ./curves { Few, finding_of_run, readings_of, s_curve, with_sweeps }
import ./experiment { Reading }
import ./physics { Kelvin }
import ./separation { Finding }

fn peak_of_readings(readings: [Reading]) -> Finding { finding_of_run(with_sweeps(readings, 500)) }

fn peak_of_curve(curve: [(Int, F64)]) -> Finding { peak_of_readings(readings_of(curve)) }

test "it finds the steepest part of an S" { expect peak_of_curve(s_curve) == :between(300, 250) }

test "a schedule that stops short of the peak, or starts past it, is unclear" {
  expect peak_of_curve(s_curve[..4]) == :unclear
  expect peak_of_curve(s_curve[2..]) == :unclear
  expect peak_of_curve(s_curve[..each(0, 1)]) == :unclear
}

test "noise isn't a peak" {
  expect peak_of_curve([(400, 0.0), (300, -0.002), (299, 0.002), (200, 0.0)]) == :unclear
}

test "steps that are smaller than the noise still show the peak" {
  curve = List.filled_by(300, i => (400 - i, 0.3 + 0.2 * (F64(i - 150) / 60.0).tanh()))
  expect peak_of_curve(curve) is :between(warmer, colder) and 290 > warmer > 250 > colder > 210
}

test "a repeated temperature and a later heating change nothing" {
  expect peak_of_curve([(400, 0.0)] + s_curve + [(201, 0.1), (200, 0.9)]) == :between(300, 250)
}

test "a jump that's too warm to be separation isn't reported" {
  expect peak_of_curve([(900, 0.0), (850, 0.0), (800, 0.09), (750, 0.096)]) == :unclear
}

// The warm readings are a kelvin apart, and each is anything from 0 to 0.2.
test "nothing that happens while it's too warm makes or hides a peak" (warm: List<u8>) {
  start = List.filled_by(warm.size, i => (400 + warm.size - i, 0.2 * F64(warm[i]) / 255.0))
  expect peak_of_curve(start + s_curve) == :between(300, 250)
  expect peak_of_curve(start + s_curve.map(((kelvins, _)) => (kelvins, 0.2))) == :unclear
}

// Cools from 300 K to 100 K. Each sample scatters around the curve, which gives a mean a standard
// error of about 0.002.
fn peak_of_noisy_curve(steps: Int, seed: u64, curve: fn(F64) -> F64) -> Finding {
  var rng = random.new(seed), readings = List<Reading>()
  for step in 0..=steps {
    millikelvins = 300_000 - 200_000 * step / steps
    mean = curve(F64(millikelvins) / 1000.0)
    readings.push(Reading {
      temperature: Kelvin.units(millikelvins),
      clumping: List.filled_by(64, _ => mean + 0.016 * rng.normal()),
    })
  }

  peak_of_readings(readings)
}

// Noise can always win by a fluke, so these two have fixed seeds.
test "a noisy curve with no peak has no point of separation, in any number of steps" {
  steps = each(20, 200, 2000, 20_000)
  slope = each(0.0, 0.003)
  for seed in 0..5 {
    expect peak_of_noisy_curve(steps, u64(seed), kelvins => slope * (300.0 - kelvins)) == :unclear
  }
}

// Noise blurs the top of the peak. The curve is at least half as steep for 26 K on each side of it.
test "a noisy curve's peak is found, in any number of steps" {
  steps = each(20, 200, 2000, 20_000)
  for seed in 0..5 {
    finding =
      peak_of_noisy_curve(steps, u64(seed), kelvins => 0.3 * ((200.0 - kelvins) / 30.0).tanh())
    expect finding is :between(warmer, colder) and 226 >= warmer > colder >= 174
  }
}

// The rule at its plainest, which searches afresh after each peak that's too warm.
fn plain_peak(summaries: [Summary], critical_kelvins: F64) -> Interval? {
  errors = margin(summaries.size * summaries.size.bit_width())
  var spans = List<Span>()
  for power in 0..summaries.size.bit_width() {
    for to in (1 << power)..summaries.size {
      from = to - (1 << power)
      rise = summaries[to].mean - summaries[from].mean
      doubt = errors * summaries[from].error.hypot(summaries[to].error)
      drop = F64((summaries[from].temperature - summaries[to].temperature).units)
      spans.push(Span { from, to, least: (rise - doubt) / drop, most: (rise + doubt) / drop })
    }
  }

  loop {
    // The sort is stable, so a tie goes to the span of fewest steps, and then to the warmest.
    ranked = spans.sorted_by(span => -span.least)
    peak = ranked.first() else return none
    (warmer, colder) = (summaries[peak.from].temperature, summaries[peak.to].temperature)
    if F64(colder.units) / 1000.0 < critical_kelvins {
      slower = spans.filter(span => span.most < peak.least)
      is_clear = peak.least > 0.0
        and slower.any(span => span.to <= peak.from)
        and slower.any(span => span.from >= peak.to)
      return if is_clear { Interval { warmer, colder } } else { none }
    }

    spans.retain(span => span.from >= peak.to)
  }
}

// With so few choices, and rises that floats hold exactly, spans often tie.
data Step { extra_kelvins: Few, sixteenths: Few, is_noisy: Bool }

test "the fastest rise is the plain search's, wherever it stops being too warm" (
  steps: List<Step>,
) {
  var summaries = List<Summary>(), temperature: Kelvin = 1_000_000, mean = 0.0
  for step in steps {
    temperature -= Kelvin.units(1000 * (1 + step.extra_kelvins))
    mean += F64(step.sixteenths) / 16.0
    summaries.push(Summary { temperature, mean, error: if step.is_noisy { 0.002 } else { 0.0 } })
  }

  for summary in summaries {
    critical_kelvins = F64(summary.temperature.units) / 1000.0
    expect find(summaries, critical_kelvins) == plain_peak(summaries, critical_kelvins)
  }
}

type Shape = flat | straight | slowing | quickening | jagged | stairs

fn Shape.mean_at(self, step: Int) -> F64 {
  match self {
    :flat => 0.0
    :straight => F64(step) / 32_768.0
    :slowing => F64(step).sqrt() / 200.0
    :quickening => (F64(step) / 32_768.0).powi(2)
    :jagged => F64(step % 2) / 8.0
    :stairs => F64(step / 8) / 4096.0
  }
}

// A search that goes over the cooling again for each of its stages runs out of the test's time.
test "a long cooling is judged promptly, whatever its shape" {
  (shape, error) = (each(Shape.all), each(0.0, 0.001))
  summaries = List.filled_by(30_000, step => Summary {
    temperature: Kelvin.units(1_000_000 - 10 * step),
    mean: shape.mean_at(step),
    error,
  })

  expect find(summaries, 314.1) is none
}
