// Finds where the ingredients separate. Clumping rises a little at every temperature, but it rises
// fastest, and then slows again, as the crystal comes apart. That's the peak of its heat capacity.
// The user may choose a level of clumping to look for instead.
import ./experiment { Reading }
import ./numerals
import ./physics { Kelvin, Thousandths }
import ./schedule { Stage }

pub type Threshold = Thousandths where 0 < it < 1, "has to be between 0 and 1"

// What counts as separating.
pub type Criterion = fastest_rise(critical_kelvins: F64) | reaching(Threshold)

pub type Finding =
  | between(warmer: Kelvin, colder: Kelvin)
  | reached(warmer: Kelvin, colder: Kelvin, threshold: Threshold)
  | unclear

// Looks for the earliest cooling that has a clear point. It keeps only the cooling that's under
// way, and the finding of those before it.
pub type Search {
  criterion: Criterion,
  last_stage: Stage? = none,
  cooling: Cooling = Cooling {},
  earlier_finding: Finding = :unclear,
}

// The last reading at each temperature of one cooling.
type Cooling { summaries: List<Summary> = [] }

type TenThousandths = Decimal(4)

// A reading without its samples' own numbers, which a long cooling has no room for.
data Summary { temperature: Kelvin, mean: F64, error: F64 }

// The least and the most that clumping may have risen per millikelvin, from one summary to a later
// one.
data Span { from: Int, to: Int, least: F64, most: F64 }

pub fn Search.new(criterion: Criterion) -> Search { Search { criterion } }

pub fn Search.add(edit self, stage: Stage, reading: Reading) {
  if @last_stage is some(before) and begins_cooling(stage, before) {
    @earlier_finding = @finding()
    @cooling = Cooling {}
  }

  @cooling.add(reading)
  @last_stage = stage
}

pub fn Search.finding(self) -> Finding {
  if @earlier_finding is not :unclear { return @earlier_finding }
  match @criterion {
    :fastest_rise(critical_kelvins) => @cooling.find_peak(critical_kelvins)
    :reaching(threshold) => @cooling.find_crossing(threshold)
  }
}

// Clumping also rises with the time that it's given, so stages with different sweeps can't be
// compared.
fn begins_cooling(stage: Stage, before: Stage) -> Bool {
  stage.temperature > before.temperature or stage.sweeps != before.sweeps
}

fn Cooling.add(edit self, reading: Reading) {
  if @summaries.last()?.temperature == reading.temperature { _ = @summaries.pop() }
  @summaries.push(Summary {
    temperature: reading.temperature,
    mean: reading.mean(),
    error: reading.error(),
  })
}

fn Cooling.find_crossing(self, threshold: Threshold) -> Finding {
  // The point is the first step that rises to the threshold, and there's none only if no step does.
  claim if every to in 1..@summaries.size { not @rises_at(to, threshold) } { result == :unclear }
  claim every to in 1..@summaries.size {
    if @rises_at(to, threshold) and every earlier in 1..to { not @rises_at(earlier, threshold) } {
      result == :reached(@summaries[to - 1].temperature, @summaries[to].temperature, threshold)
    }
  }

  for to in 1..@summaries.size {
    (warm, cold) = (@summaries[to - 1], @summaries[to])
    if not warm.has_reached(threshold) and cold.has_reached(threshold) {
      return :reached(warm.temperature, cold.temperature, threshold)
    }
  }

  :unclear
}

spec fn Cooling.rises_at(self, to: Int, threshold: Threshold) -> Bool {
  require 1 <= to < @summaries.size

  not @summaries[to - 1].has_reached(threshold) and @summaries[to].has_reached(threshold)
}

// This goes by the table's own digits, so that the two can't round a mean differently.
fn Summary.has_reached(self, threshold: Threshold) -> Bool {
  printed = TenThousandths.read(numerals.mean_cell(@mean)) else panic("a mean has four decimals")

  // Each of the threshold's thousandths is ten of the printed mean's units.
  printed.units >= 10 * threshold.units
}

// A peak only counts if the rise is clearly slower both before and after it.
fn Cooling.find_peak(self, critical_kelvins: F64) -> Finding {
  start = @settled_at(critical_kelvins)
  peak = @steepest_from(start) else return :unclear

  var is_slower_before = false, is_slower_after = false
  @each_span_from(start, span => {
    if span.most < peak.least and span.to <= peak.from { is_slower_before = true }
    if span.most < peak.least and span.from >= peak.to { is_slower_after = true }
  })

  if peak.least > 0.0 and is_slower_before and is_slower_after {
    :between(@summaries[peak.from].temperature, @summaries[peak.to].temperature)
  } else {
    :unclear
  }
}

// Nothing separates above the critical temperature. A peak there is the crystal settling from how
// the cooling found it, so only what follows it counts. Returns where the last such peak ends.
fn Cooling.settled_at(self, critical_kelvins: F64) -> Int {
  // There may be such a peak at every step, so one pass finds where the steepest span from each
  // summary on ends.
  var peak_ends = List.filled(max(@summaries.size - 1, 0), 0), steepest: Span? = none
  @each_span_from(0, span => {
    best = span.steeper(steepest)
    peak_ends[span.from] = best.to
    steepest = best
  })

  var start = 0
  while peak_ends.get(start) is some(end)
      and F64(@summaries[end].temperature.units) / 1000.0 >= critical_kelvins {
    start = end
  }

  start
}

fn Cooling.steepest_from(self, start: Int) -> Span? {
  var steepest: Span? = none
  @each_span_from(start, span => { steepest = span.steeper(steepest) })
  steepest
}

// A tie goes to the span of fewer steps, and then to the warmer one.
fn Span.steeper(self, rival: Span?) -> Span {
  other = rival else return self
  if @least != other.least {
    return if @least > other.least { self } else { other }
  }

  if (@to - @from, @from) < (other.to - other.from, other.from) { self } else { other }
}

// Small steps are lost in the noise, so this also spans 2, 4, 8 and more of them. A long schedule
// has too many spans to keep. Those that start coldest come first.
fn Cooling.each_span_from(self, start: Int, visit: fn(Span)) {
  errors = margin(@summaries.size * @summaries.size.bit_width())
  for from in reverse start..@summaries.size {
    var gap = 1
    while from + gap < @summaries.size {
      (warm, cold) = (@summaries[from], @summaries[from + gap])
      rise = cold.mean - warm.mean
      doubt = errors * warm.error.hypot(cold.error)
      drop = F64((warm.temperature - cold.temperature).units)
      visit(Span {
        from,
        to: from + gap,
        least: (rise - doubt) / drop,
        most: (rise + doubt) / drop,
      })

      gap *= 2
    }
  }
}

// Returns how many standard errors a slope is trusted to within. Three will do for one span, but
// the steepest of thousands is often that far out by chance. A fluke of z errors is rarer in
// proportion to exp(-z^2 / 2), so this keeps one among all the spans as rare as in a single one.
fn margin(span_count: Int) -> F64 { (9.0 + 2.0 * F64(max(span_count, 1)).ln()).sqrt() }
