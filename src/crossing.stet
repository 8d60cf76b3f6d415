// Finds where a cooling's clumping first rises to a level that the user chose.
import ./cooling { Interval, Summary }
import ./numerals
import ./physics { Thousandths }

pub type Threshold = Thousandths where 0 < it < 1, "has to be between 0 and 1"

type TenThousandths = Decimal(4)

pub fn find(summaries: [Summary], threshold: Threshold) -> Interval? {
  // The point is the first step that rises to the threshold, and there's none only if no step does.
  claim if every to in 1..summaries.size { not rises_at(summaries, to, threshold) } {
    result is none
  }

  claim every to in 1..summaries.size {
    if rises_at(summaries, to, threshold)
        and every earlier in 1..to { not rises_at(summaries, earlier, threshold) } {
      result
        == Interval { warmer: summaries[to - 1].temperature, colder: summaries[to].temperature }
    }
  }

  for to in 1..summaries.size {
    (warm, cold) = (summaries[to - 1], summaries[to])
    if not has_reached(warm, threshold) and has_reached(cold, threshold) {
      return Interval { warmer: warm.temperature, colder: cold.temperature }
    }
  }

  none
}

spec fn rises_at(summaries: [Summary], to: Int, threshold: Threshold) -> Bool {
  require 1 <= to < summaries.size

  not has_reached(summaries[to - 1], threshold) and has_reached(summaries[to], threshold)
}

// This goes by the table's own digits, so that the two can't round a mean differently.
fn has_reached(summary: Summary, threshold: Threshold) -> Bool {
  printed =
    TenThousandths.read(numerals.mean_cell(summary.mean)) else panic("a mean has four decimals")

  // Each of the threshold's thousandths is ten of the printed mean's units.
  printed.units >= 10 * threshold.units
}
