// Finds where a cooling's clumping rose fastest. It rises a little at every temperature, but it
// rises fastest, and then slows again, as the crystal comes apart. That's the peak of its heat
// capacity.
import ./cooling { Interval, Summary }

// The least and the most that clumping may have risen per millikelvin, from one summary to a later
// one.
data Span { from: Int, to: Int, least: F64, most: F64 }

// A peak only counts if the rise is clearly slower both before and after it.
pub fn find(summaries: [Summary], critical_kelvins: F64) -> Interval? {
  start = settled_at(summaries, critical_kelvins)
  peak = try steepest_from(summaries, start)

  var is_slower_before = false, is_slower_after = false
  each_span_from(summaries, start, span => {
    if span.most < peak.least and span.to <= peak.from { is_slower_before = true }
    if span.most < peak.least and span.from >= peak.to { is_slower_after = true }
  })

  if peak.least > 0.0 and is_slower_before and is_slower_after {
    Interval { warmer: summaries[peak.from].temperature, colder: summaries[peak.to].temperature }
  } else {
    none
  }
}

// Nothing separates above the critical temperature. A peak there is the crystal settling from how
// the cooling found it, so only what follows it counts. Returns where the last such peak ends.
fn settled_at(summaries: [Summary], critical_kelvins: F64) -> Int {
  // There may be such a peak at every step, so one pass finds where the steepest span from each
  // summary on ends.
  var peak_ends = List.filled(max(summaries.size - 1, 0), 0), steepest: Span? = none
  each_span_from(summaries, 0, span => {
    best = span.steeper(steepest)
    peak_ends[span.from] = best.to
    steepest = best
  })

  var start = 0
  while peak_ends.get(start) is some(end)
      and F64(summaries[end].temperature.units) / 1000.0 >= critical_kelvins {
    start = end
  }

  start
}

fn steepest_from(summaries: [Summary], start: Int) -> Span? {
  var steepest: Span? = none
  each_span_from(summaries, start, span => { steepest = span.steeper(steepest) })
  steepest
}

// A tie goes to the span of fewer steps, and then to the warmer one.
fn Span.steeper(self, rival: Span?) -> Span {
  other = rival else return self
  if @least != other.least {
    return if @least > other.least { self } else { other }
  }

  if (@to - @from, @from) < (other.to - other.from, other.from) { self } else { other }
}

// Small steps are lost in the noise, so this also spans 2, 4, 8 and more of them. A long schedule
// has too many spans to keep. Those that start coldest come first.
fn each_span_from(summaries: [Summary], start: Int, visit: fn(Span)) {
  errors = margin(summaries.size * summaries.size.bit_width())
  for from in reverse start..summaries.size {
    var gap = 1
    while from + gap < summaries.size {
      (warm, cold) = (summaries[from], summaries[from + gap])
      rise = cold.mean - warm.mean
      doubt = errors * warm.error.hypot(cold.error)
      drop = F64((warm.temperature - cold.temperature).units)
      visit(Span {
        from,
        to: from + gap,
        least: (rise - doubt) / drop,
        most: (rise + doubt) / drop,
      })

      gap *= 2
    }
  }
}

// Returns how many standard errors a slope is trusted to within. Three will do for one span, but
// the steepest of thousands is often that far out by chance. A fluke of z errors is rarer in
// proportion to exp(-z^2 / 2), so this keeps one among all the spans as rare as in a single one.
fn margin(span_count: Int) -> F64 { (9.0 + 2.0 * F64(max(span_count, 1)).ln()).sqrt() }
