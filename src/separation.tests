import ./curves { Few, Measured, finding_of_run, readings_of, s_curve, with_sweeps }

type Part = whole | warm_end | cold_end | one_stage

// Some of the S curve, which may be moved colder or higher. With so few choices, the next piece
// often has the same sweeps, repeats a temperature or finishes the S.
data Piece { part: Part, colder: Few, higher: Few, sweeps: Few }

fn Piece.run(self) -> List<Measured> {
  curve = match @part {
    :whole => s_curve[..]
    :warm_end => s_curve[..3]
    :cold_end => s_curve[2..]
    :one_stage => s_curve[4..]
  }

  moved = curve.map(((kelvins, mean)) => (kelvins - 50 * @colder, mean + 0.1 * F64(@higher)))
  with_sweeps(readings_of(moved), @sweeps)
}

fn coolings_of(run: [Measured]) -> List<List<Measured>> {
  var coolings = List<List<Measured>>()
  for i, measured in run {
    begins = i == 0
      or measured.stage.temperature > run[i - 1].stage.temperature
      or measured.stage.sweeps != run[i - 1].stage.sweeps
    if begins { coolings.push([]) }
    coolings[coolings.size - 1].push(measured)
  }

  coolings
}

test "a run's point is that of the earliest cooling that has one by itself" (pieces: List<Piece>) {
  run = pieces.flat_map(piece => piece.run())
  findings = coolings_of(run).map(cooling => finding_of_run(cooling))
  expect finding_of_run(run) == (findings.first_where(finding => finding != :unclear) else :unclear)
}

test "a peak that takes two coolings to make is no point" {
  cut = each(1..s_curve.size)
  (first, second) = each((0, 500), (500, 501), (500, 499))
  readings = readings_of(s_curve)
  run = with_sweeps(readings[..cut], first) + with_sweeps(readings[cut..], second)

  // The peak needs the last four stages.
  expect finding_of_run(run) == if cut == 1 { Finding.between(300, 250) } else { :unclear }
}
