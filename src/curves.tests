// Made-up runs, for the tests of where the ingredients separate.
import ./experiment { Reading }
import ./physics { Kelvin }
import ./schedule { Stage }
import ./separation { Criterion, Finding, Search }

pub type Few = Int where 0 <= it <= 2

pub const s_curve: List<(Int, F64)> = [
  (400, 0.2),
  (350, 0.25),
  (300, 0.35),
  (250, 0.6),
  (200, 0.75),
]

pub data Measured { stage: Stage, reading: Reading }

pub fn finding_of_run(run: [Measured], criterion: Criterion = :fastest_rise(314.1)) -> Finding {
  var search = Search.new(criterion)
  for measured in run { search.add(measured.stage, measured.reading) }
  search.finding()
}

pub fn with_sweeps(readings: [Reading], sweeps: Int) -> List<Measured> {
  readings.map(reading => Measured {
    stage: Stage { temperature: reading.temperature, sweeps },
    reading,
  })
}

// Each reading has a standard error of about 0.001.
pub fn readings_of(curve: [(Int, F64)]) -> List<Reading> {
  curve.map(((kelvins, mean)) => Reading {
    temperature: Kelvin.units(1000 * kelvins),
    clumping: List.filled_by(64, i => mean + if i % 2 == 0 { 0.008 } else { -0.008 }),
  })
}
