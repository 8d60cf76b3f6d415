import random
import ./report

data Measured { stage: Stage, reading: Reading }

fn finding_of_run(run: [Measured], criterion: Criterion = :fastest_rise(314.1)) -> Finding {
  var search = Search.new(criterion)
  for measured in run { search.add(measured.stage, measured.reading) }
  search.finding()
}

fn with_sweeps(readings: [Reading], sweeps: Int) -> List<Measured> {
  readings.map(reading => Measured {
    stage: Stage { temperature: reading.temperature, sweeps },
    reading,
  })
}

fn peak_of_readings(readings: [Reading]) -> Finding { finding_of_run(with_sweeps(readings, 500)) }

// Each reading has a standard error of about 0.001.
fn readings_of(curve: [(Int, F64)]) -> List<Reading> {
  curve.map(((kelvins, mean)) => Reading {
    temperature: Kelvin.units(1000 * kelvins),
    clumping: List.filled_by(64, i => mean + if i % 2 == 0 { 0.008 } else { -0.008 }),
  })
}

fn peak_of_curve(curve: [(Int, F64)]) -> Finding { peak_of_readings(readings_of(curve)) }

const s_curve: List<(Int, F64)> = [(400, 0.2), (350, 0.25), (300, 0.35), (250, 0.6), (200, 0.75)]

test "it finds the steepest part of an S" { expect peak_of_curve(s_curve) == :between(300, 250) }

test "a schedule that stops short of the peak, or starts past it, is unclear" {
  expect peak_of_curve(s_curve[..4]) == :unclear
  expect peak_of_curve(s_curve[2..]) == :unclear
  expect peak_of_curve(s_curve[..each(0, 1)]) == :unclear
}

test "noise isn't a peak" {
  expect peak_of_curve([(400, 0.0), (300, -0.002), (299, 0.002), (200, 0.0)]) == :unclear
}

test "steps that are smaller than the noise still show the peak" {
  curve = List.filled_by(300, i => (400 - i, 0.3 + 0.2 * (F64(i - 150) / 60.0).tanh()))
  expect peak_of_curve(curve) is :between(warmer, colder) and 290 > warmer > 250 > colder > 210
}

test "a repeated temperature and a later heating change nothing" {
  expect peak_of_curve([(400, 0.0)] + s_curve + [(201, 0.1), (200, 0.9)]) == :between(300, 250)
}

test "a jump that's too warm to be separation isn't reported" {
  expect peak_of_curve([(900, 0.0), (850, 0.0), (800, 0.09), (750, 0.096)]) == :unclear
}

// The warm readings are a kelvin apart, and each is anything from 0 to 0.2.
test "nothing that happens while it's too warm makes or hides a peak" (warm: List<u8>) {
  start = List.filled_by(warm.size, i => (400 + warm.size - i, 0.2 * F64(warm[i]) / 255.0))
  expect peak_of_curve(start + s_curve) == :between(300, 250)
  expect peak_of_curve(start + s_curve.map(((kelvins, _)) => (kelvins, 0.2))) == :unclear
}

type Few = Int where 0 <= it <= 2
type Part = whole | warm_end | cold_end | one_stage

// Some of the S curve, which may be moved colder or higher. With so few choices, the next piece
// often has the same sweeps, repeats a temperature or finishes the S.
data Piece { part: Part, colder: Few, higher: Few, sweeps: Few }

fn Piece.run(self) -> List<Measured> {
  curve = match @part {
    :whole => s_curve[..]
    :warm_end => s_curve[..3]
    :cold_end => s_curve[2..]
    :one_stage => s_curve[4..]
  }

  moved = curve.map(((kelvins, mean)) => (kelvins - 50 * @colder, mean + 0.1 * F64(@higher)))
  with_sweeps(readings_of(moved), @sweeps)
}

fn coolings_of(run: [Measured]) -> List<List<Measured>> {
  var coolings = List<List<Measured>>()
  for i, measured in run {
    begins = i == 0
      or measured.stage.temperature > run[i - 1].stage.temperature
      or measured.stage.sweeps != run[i - 1].stage.sweeps
    if begins { coolings.push([]) }
    coolings[coolings.size - 1].push(measured)
  }

  coolings
}

test "a run's point is that of the earliest cooling that has one by itself" (pieces: List<Piece>) {
  run = pieces.flat_map(piece => piece.run())
  findings = coolings_of(run).map(cooling => finding_of_run(cooling))
  expect finding_of_run(run) == (findings.first_where(finding => finding != :unclear) else :unclear)
}

test "a peak that takes two coolings to make is no point" {
  cut = each(1..s_curve.size)
  (first, second) = each((0, 500), (500, 501), (500, 499))
  readings = readings_of(s_curve)
  run = with_sweeps(readings[..cut], first) + with_sweeps(readings[cut..], second)

  // The peak needs the last four stages.
  expect finding_of_run(run) == if cut == 1 { Finding.between(300, 250) } else { :unclear }
}

// Cools from 300 K to 100 K. Each sample scatters around the curve, which gives a mean a standard
// error of about 0.002.
fn peak_of_noisy_curve(steps: Int, seed: u64, curve: fn(F64) -> F64) -> Finding {
  var rng = random.new(seed), readings = List<Reading>()
  for step in 0..=steps {
    millikelvins = 300_000 - 200_000 * step / steps
    mean = curve(F64(millikelvins) / 1000.0)
    readings.push(Reading {
      temperature: Kelvin.units(millikelvins),
      clumping: List.filled_by(64, _ => mean + 0.016 * rng.normal()),
    })
  }

  peak_of_readings(readings)
}

// Noise can always win by a fluke, so these two have fixed seeds.
test "a noisy curve with no peak has no point of separation, in any number of steps" {
  steps = each(20, 200, 2000, 20_000)
  slope = each(0.0, 0.003)
  for seed in 0..5 {
    expect peak_of_noisy_curve(steps, u64(seed), kelvins => slope * (300.0 - kelvins)) == :unclear
  }
}

// Noise blurs the top of the peak. The curve is at least half as steep for 26 K on each side of it.
test "a noisy curve's peak is found, in any number of steps" {
  steps = each(20, 200, 2000, 20_000)
  for seed in 0..5 {
    finding =
      peak_of_noisy_curve(steps, u64(seed), kelvins => 0.3 * ((200.0 - kelvins) / 30.0).tanh())
    expect finding is :between(warmer, colder) and 226 >= warmer > colder >= 174
  }
}

// The rule at its plainest, which searches afresh after each peak that's too warm.
fn plain_peak(summaries: [Summary], critical_kelvins: F64) -> Finding {
  errors = margin(summaries.size * summaries.size.bit_width())
  var spans = List<Span>()
  for power in 0..summaries.size.bit_width() {
    for to in (1 << power)..summaries.size {
      from = to - (1 << power)
      rise = summaries[to].mean - summaries[from].mean
      doubt = errors * summaries[from].error.hypot(summaries[to].error)
      drop = F64((summaries[from].temperature - summaries[to].temperature).units)
      spans.push(Span { from, to, least: (rise - doubt) / drop, most: (rise + doubt) / drop })
    }
  }

  loop {
    // The sort is stable, so a tie goes to the span of fewest steps, and then to the warmest.
    ranked = spans.sorted_by(span => -span.least)
    peak = ranked.first() else return :unclear
    (warmer, colder) = (summaries[peak.from].temperature, summaries[peak.to].temperature)
    if F64(colder.units) / 1000.0 < critical_kelvins {
      slower = spans.filter(span => span.most < peak.least)
      is_clear = peak.least > 0.0
        and slower.any(span => span.to <= peak.from)
        and slower.any(span => span.from >= peak.to)
      return if is_clear { :between(warmer, colder) } else { :unclear }
    }

    spans.retain(span => span.from >= peak.to)
  }
}

// With so few choices, and rises that floats hold exactly, spans often tie.
data Step { extra_kelvins: Few, sixteenths: Few, is_noisy: Bool }

test "the fastest rise is the plain search's, wherever it stops being too warm" (
  steps: List<Step>,
) {
  var summaries = List<Summary>(), temperature: Kelvin = 1_000_000, mean = 0.0
  for step in steps {
    temperature -= Kelvin.units(1000 * (1 + step.extra_kelvins))
    mean += F64(step.sixteenths) / 16.0
    summaries.push(Summary { temperature, mean, error: if step.is_noisy { 0.002 } else { 0.0 } })
  }

  for summary in summaries {
    critical_kelvins = F64(summary.temperature.units) / 1000.0
    expect Cooling { summaries }.find_peak(critical_kelvins)
      == plain_peak(summaries, critical_kelvins)
  }
}

type Shape = flat | straight | slowing | quickening | jagged | stairs

fn Shape.mean_at(self, step: Int) -> F64 {
  match self {
    :flat => 0.0
    :straight => F64(step) / 32_768.0
    :slowing => F64(step).sqrt() / 200.0
    :quickening => (F64(step) / 32_768.0).powi(2)
    :jagged => F64(step % 2) / 8.0
    :stairs => F64(step / 8) / 4096.0
  }
}

// A search that goes over the cooling again for each of its stages runs out of the test's time.
test "a long cooling is judged promptly, whatever its shape" {
  (shape, error) = (each(Shape.all), each(0.0, 0.001))
  summaries = List.filled_by(30_000, step => Summary {
    temperature: Kelvin.units(1_000_000 - 10 * step),
    mean: shape.mean_at(step),
    error,
  })

  expect Cooling { summaries }.find_peak(314.1) == :unclear
}

fn crossing_of_curve(curve: [(Int, F64)], threshold: Threshold) -> Finding {
  finding_of_run(with_sweeps(readings_of(curve), 500), :reaching(threshold))
}

test "a threshold's point is the step that rises to it, however warm or early" {
  expect crossing_of_curve(s_curve, 0.201) == :reached(400, 350, 0.201)
  expect crossing_of_curve(s_curve, 0.35) == :reached(350, 300, 0.35)
  expect crossing_of_curve(s_curve, 0.351) == :reached(300, 250, 0.351)
  expect crossing_of_curve(s_curve, 0.75) == :reached(250, 200, 0.75)
}

test "clumping that stays below a threshold, or is never below it, has no point" {
  expect crossing_of_curve(s_curve, each(0.001, 0.2, 0.751, 0.999)) == :unclear
  expect crossing_of_curve(s_curve[..each(0, 1)], 0.1) == :unclear
}

test "the first rise to a threshold counts, even after a dip or within the noise" {
  curve = [(500, 0.4), (400, 0.3299), (300, 0.33), (200, -0.1), (100, 0.9)]
  expect crossing_of_curve(curve, 0.33) == :reached(400, 300, 0.33)
}

test "only a repeated temperature's last reading is held against a threshold" {
  expect crossing_of_curve([(500, 0.1), (250, 0.2), (250, 0.4)], 0.3) == :reached(500, 250, 0.3)
  expect crossing_of_curve([(500, 0.1), (250, 0.4), (250, 0.2), (200, 0.5)], 0.3)
    == :reached(250, 200, 0.3)
  expect crossing_of_curve([(500, 0.1), (500, 0.4), (250, 0.5)], 0.3) == :unclear
}

test "a rise to a threshold from one cooling into the next is no point" {
  (kelvins, sweeps) = each((301, 500), (300, 501), (250, 501), (250, 499))
  run = with_sweeps(readings_of([(400, 0.1), (300, 0.2)]), 500)
    + with_sweeps(readings_of([(kelvins, 0.4), (200, 0.5)]), sweeps)
  expect finding_of_run(run, :reaching(0.3)) == :unclear
  expect finding_of_run(run, :reaching(0.45)) == :reached(Kelvin.units(1000 * kelvins), 200, 0.45)
}

// Halfway between two printed means is where two ways of rounding could differ.
test "every threshold is reached just when the table shows that it is" {
  for units in 1..1000 {
    threshold: Threshold = Thousandths.units(units)
    for below in [0.000_051, 0.000_05, 0.000_049] {
      readings = readings_of([(400, 0.0), (300, F64(units) / 1000.0 - below)])
      is_shown = report.row(readings[1]).contains(" {threshold.text()}0 ")
      if below != 0.000_05 { expect is_shown == (below < 0.000_05) }
      expect finding_of_run(with_sweeps(readings, 500), :reaching(threshold))
        == if is_shown { Finding.reached(400, 300, threshold) } else { :unclear }
    }
  }
}

// With so few choices, rows often repeat a temperature, or read exactly the threshold.
data Row { hundreds_of_kelvins: Few, tenths: Few, is_longer: Bool }

fn Row.measured(self) -> List<Measured> {
  with_sweeps(readings_of([(100 * @hundreds_of_kelvins, 0.1 * F64(@tenths))]), Int(@is_longer))
}

// Reads a table as the user would, with a threshold of 0.1.
fn crossing_by_eye(rows: [Row]) -> Finding {
  for from, warm in rows {
    var cold = rows.get(from + 1) else break
    for later in rows[from + 2..] {
      if later != (Row { ..cold, tenths: later.tenths }) { break }
      cold = later
    }

    is_one_cooling =
      cold.hundreds_of_kelvins < warm.hundreds_of_kelvins and cold.is_longer == warm.is_longer
    if is_one_cooling and warm.tenths < 1 and cold.tenths >= 1 {
      return :reached(
        Kelvin.units(100_000 * warm.hundreds_of_kelvins),
        Kelvin.units(100_000 * cold.hundreds_of_kelvins),
        0.1,
      )
    }
  }

  :unclear
}

test "a threshold's point is the one that's found by eye, in any schedule" (rows: List<Row>) {
  expect finding_of_run(rows.flat_map(row => row.measured()), :reaching(0.1))
    == crossing_by_eye(rows)
}
