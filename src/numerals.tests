import ./csvs
import ./experiment { Reading }
import ./report
import ./schedule { Stage }

fn reading_of(clumping: F64) -> Reading {
  Reading { temperature: 300, clumping: List.filled(64, clumping) }
}

// The number is some units of the last place that's shown, give or take less than half of one.
test "a number in the table or the CSV has a sign just when it rounds to below zero" {
  units = each(-10, -1, 0, 1, 10)
  near = F64(units) + each(-0.499, -1e-12, 0.0, 0.499)
  sign = if units < 0 { "-" } else { "" }

  cells = report.row(reading_of(near * 1e-4)).words().map(word => "{word}")
  expect cells[1] == "{sign}0.{units.abs().zero_pad(4)}"

  saved = "{sign}0.{units.abs().zero_pad(8)}"
  expect csvs.clumping_row(1, Stage { temperature: 300, sweeps: 0 }, reading_of(near * 1e-8))
    == "1,300,0,{saved},0.00000000" + ",{saved}".repeat(64) + "\n"
}
