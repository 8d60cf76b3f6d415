// Finds where the ingredients separate. Clumping rises a little at every temperature, but it rises
// fastest, and then slows again, as the crystal comes apart. That's the peak of its heat capacity.
import ./experiment { Reading }
import ./physics { Kelvin }

pub type Finding = between(warmer: Kelvin, colder: Kelvin) | unclear

data Point { temperature: Kelvin, mean: F64, error: F64 }

// The least and the most that clumping may have risen per millikelvin, from one point to a later
// one.
data Span { from: Int, to: Int, least: F64, most: F64 }

// A peak only counts if the rise is clearly slower both before and after it.
pub fn find(readings: [Reading], critical_kelvins: F64) -> Finding {
  points = first_cooling(readings)
  var spans = spans_of(points)
  var peak = spans.max_by(span => span.least) else return :unclear

  // Nothing separates above the critical temperature. A peak there is the random mix settling, or
  // comes of uneven numbers of sweeps, so only what follows it counts.
  while F64(points[peak.to].temperature.units) / 1000.0 >= critical_kelvins {
    spans.retain(span => span.from >= peak.to)
    peak = spans.max_by(span => span.least) else return :unclear
  }

  slower = spans.filter(span => span.most < peak.least)
  if peak.least > 0.0
      and slower.any(span => span.to <= peak.from)
      and slower.any(span => span.from >= peak.to) {
    :between(points[peak.from].temperature, points[peak.to].temperature)
  } else {
    :unclear
  }
}

// Returns the last reading at each temperature, up to where the schedule first heats the crystal.
fn first_cooling(readings: [Reading]) -> List<Point> {
  var points = List<Point>()
  for reading in readings {
    if points.last()?.temperature is some(before) {
      if reading.temperature > before { break }
      if reading.temperature == before { _ = points.pop() }
    }

    points.push(Point {
      temperature: reading.temperature,
      mean: reading.mean(),
      error: reading.error(),
    })
  }

  points
}

// Small steps are lost in the noise, so this also spans 2, 4, 8 and more of them.
fn spans_of(points: [Point]) -> List<Span> {
  errors = margin(points.size * points.size.bit_width())
  var spans = List<Span>(), gap = 1
  while gap < points.size {
    for from in 0..points.size - gap {
      (warm, cold) = (points[from], points[from + gap])
      rise = cold.mean - warm.mean
      doubt = errors * warm.error.hypot(cold.error)
      drop = F64((warm.temperature - cold.temperature).units)
      spans.push(Span {
        from,
        to: from + gap,
        least: (rise - doubt) / drop,
        most: (rise + doubt) / drop,
      })
    }

    gap *= 2
  }

  spans
}

// Returns how many standard errors a slope is trusted to within. Three will do for one span, but
// the steepest of thousands is often that far out by chance. A fluke of z errors is rarer in
// proportion to exp(-z^2 / 2), so this keeps one among all the spans as rare as in a single one.
fn margin(span_count: Int) -> F64 { (9.0 + 2.0 * F64(max(span_count, 1)).ln()).sqrt() }
