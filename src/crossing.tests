import ./curves { Few, Measured, finding_of_run, readings_of, s_curve, with_sweeps }
import ./physics { Kelvin }
import ./report
import ./separation { Finding }

fn crossing_of_curve(curve: [(Int, F64)], threshold: Threshold) -> Finding {
  finding_of_run(with_sweeps(readings_of(curve), 500), :reaching(threshold))
}

test "a threshold's point is the step that rises to it, however warm or early" {
  expect crossing_of_curve(s_curve, 0.201) == :reached(400, 350, 0.201)
  expect crossing_of_curve(s_curve, 0.35) == :reached(350, 300, 0.35)
  expect crossing_of_curve(s_curve, 0.351) == :reached(300, 250, 0.351)
  expect crossing_of_curve(s_curve, 0.75) == :reached(250, 200, 0.75)
}

test "clumping that stays below a threshold, or is never below it, has no point" {
  expect crossing_of_curve(s_curve, each(0.001, 0.2, 0.751, 0.999)) == :unclear
  expect crossing_of_curve(s_curve[..each(0, 1)], 0.1) == :unclear
}

test "the first rise to a threshold counts, even after a dip or within the noise" {
  curve = [(500, 0.4), (400, 0.3299), (300, 0.33), (200, -0.1), (100, 0.9)]
  expect crossing_of_curve(curve, 0.33) == :reached(400, 300, 0.33)
}

test "only a repeated temperature's last reading is held against a threshold" {
  expect crossing_of_curve([(500, 0.1), (250, 0.2), (250, 0.4)], 0.3) == :reached(500, 250, 0.3)
  expect crossing_of_curve([(500, 0.1), (250, 0.4), (250, 0.2), (200, 0.5)], 0.3)
    == :reached(250, 200, 0.3)
  expect crossing_of_curve([(500, 0.1), (500, 0.4), (250, 0.5)], 0.3) == :unclear
}

test "a rise to a threshold from one cooling into the next is no point" {
  (kelvins, sweeps) = each((301, 500), (300, 501), (250, 501), (250, 499))
  run = with_sweeps(readings_of([(400, 0.1), (300, 0.2)]), 500)
    + with_sweeps(readings_of([(kelvins, 0.4), (200, 0.5)]), sweeps)
  expect finding_of_run(run, :reaching(0.3)) == :unclear
  expect finding_of_run(run, :reaching(0.45)) == :reached(Kelvin.units(1000 * kelvins), 200, 0.45)
}

// Halfway between two printed means is where two ways of rounding could differ.
test "every threshold is reached just when the table shows that it is" {
  for units in 1..1000 {
    threshold: Threshold = Thousandths.units(units)
    for below in [0.000_051, 0.000_05, 0.000_049] {
      readings = readings_of([(400, 0.0), (300, F64(units) / 1000.0 - below)])
      is_shown = report.row(readings[1]).contains(" {threshold.text()}0 ")
      if below != 0.000_05 { expect is_shown == (below < 0.000_05) }
      expect finding_of_run(with_sweeps(readings, 500), :reaching(threshold))
        == if is_shown { Finding.reached(400, 300, threshold) } else { :unclear }
    }
  }
}

// With so few choices, rows often repeat a temperature, or read exactly the threshold.
data Row { hundreds_of_kelvins: Few, tenths: Few, is_longer: Bool }

fn Row.measured(self) -> List<Measured> {
  with_sweeps(readings_of([(100 * @hundreds_of_kelvins, 0.1 * F64(@tenths))]), Int(@is_longer))
}

// Reads a table as the user would, with a threshold of 0.1.
fn crossing_by_eye(rows: [Row]) -> Finding {
  for from, warm in rows {
    var cold = rows.get(from + 1) else break
    for later in rows[from + 2..] {
      if later != (Row { ..cold, tenths: later.tenths }) { break }
      cold = later
    }

    is_one_cooling =
      cold.hundreds_of_kelvins < warm.hundreds_of_kelvins and cold.is_longer == warm.is_longer
    if is_one_cooling and warm.tenths < 1 and cold.tenths >= 1 {
      return :reached(
        Kelvin.units(100_000 * warm.hundreds_of_kelvins),
        Kelvin.units(100_000 * cold.hundreds_of_kelvins),
        0.1,
      )
    }
  }

  :unclear
}

test "a threshold's point is the one that's found by eye, in any schedule" (rows: List<Row>) {
  expect finding_of_run(rows.flat_map(row => row.measured()), :reaching(0.1))
    == crossing_by_eye(rows)
}
