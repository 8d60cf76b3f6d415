// Finds where a cooling's clumping rose fastest. It rises a little at every temperature, but it
// rises fastest, and then slows again, as the crystal comes apart. That's the peak of its heat
// capacity.
import ./cooling { Interval, Summary }

// A cooling, and how many standard errors each rise in it is trusted to within.
data Curve { summaries: [Summary], errors: F64 }

// The least and the most that clumping may have risen per millikelvin, from one summary to a later
// one.
data Span { from: Int, to: Int, least: F64, most: F64 }

// A peak only counts if the rise is clearly slower both before and after it.
pub fn find(summaries: [Summary], critical_kelvins: F64) -> Interval? {
  curve = Curve { summaries, errors: margin(summaries.size * summaries.size.bit_width()) }
  (start, peak) = try curve.first_cold_peak(critical_kelvins)

  var is_slower_before = false, is_slower_after = false
  for from in start..summaries.size {
    curve.each_span_from(from, span => {
      if span.most < peak.least and span.to <= peak.from { is_slower_before = true }
      if span.most < peak.least and span.from >= peak.to { is_slower_after = true }
    })
  }

  if peak.least > 0.0 and is_slower_before and is_slower_after {
    Interval { warmer: summaries[peak.from].temperature, colder: summaries[peak.to].temperature }
  } else {
    none
  }
}

// Nothing separates above the critical temperature. A peak there is the crystal settling from how
// the cooling found it, so only what follows it counts. Returns where the last such peak ends, and
// the steepest span from there on.
fn Curve.first_cold_peak(self, critical_kelvins: F64) -> (Int, Span)? {
  steepest = @steepest_after_each()
  var start = 0
  while steepest.get(start) is some((from, to)) {
    if F64(@summaries[to].temperature.units) / 1000.0 < critical_kelvins {
      return (start, @span(from, to))
    }

    start = to
  }

  none
}

// For each summary but the last, returns the ends of the steepest span that starts there or later.
// There may be a warm peak at every step, so searching afresh after each would be too slow. Whole
// spans would take four times the memory.
fn Curve.steepest_after_each(self) -> List<(u32, u32)> {
  var ends = List.filled(max(@summaries.size - 1, 0), (u32(0), u32(0))), steepest: Span? = none

  // This has to go coldest first, so that `steepest` has met every later span and no earlier one.
  for from in reverse 0..ends.size {
    @each_span_from(from, span => {
      best = span.steeper(steepest)
      ends[from] = (u32(best.from), u32(best.to))
      steepest = best
    })
  }

  ends
}

// A tie goes to the span of fewer steps, and then to the warmer one.
fn Span.steeper(self, rival: Span?) -> Span {
  other = rival else return self
  if @least != other.least {
    return if @least > other.least { self } else { other }
  }

  if (@to - @from, @from) < (other.to - other.from, other.from) { self } else { other }
}

// Small steps are lost in the noise, so this also spans 2, 4, 8 and more of them. A long schedule
// has too many spans to keep.
fn Curve.each_span_from(self, from: Int, visit: fn(Span)) {
  var gap = 1
  while from + gap < @summaries.size {
    visit(@span(from, from + gap))
    gap *= 2
  }
}

fn Curve.span(self, from: Int, to: Int) -> Span {
  (warm, cold) = (@summaries[from], @summaries[to])
  rise = cold.mean - warm.mean
  doubt = @errors * warm.error.hypot(cold.error)
  drop = F64((warm.temperature - cold.temperature).units)
  Span { from, to, least: (rise - doubt) / drop, most: (rise + doubt) / drop }
}

// Returns how many standard errors a slope is trusted to within. Three will do for one span, but
// the steepest of thousands is often that far out by chance. A fluke of z errors is rarer in
// proportion to exp(-z^2 / 2), so this keeps one among all the spans as rare as in a single one.
fn margin(span_count: Int) -> F64 { (9.0 + 2.0 * F64(max(span_count, 1)).ln()).sqrt() }
