// Finds where the ingredients separate, by dividing a run into coolings and searching each alone.
import ./cooling { Cooling }
import ./crossing { Threshold }
import ./experiment { Reading }
import ./peak
import ./physics { Kelvin }
import ./schedule { Stage }

// What counts as separating.
pub type Criterion = fastest_rise(critical_kelvins: F64) | reaching(Threshold)

pub type Finding =
  | between(warmer: Kelvin, colder: Kelvin)
  | reached(warmer: Kelvin, colder: Kelvin, threshold: Threshold)
  | unclear

// Looks for the earliest cooling that has a clear point. It keeps only the cooling that's under
// way, and the finding of those before it.
pub type Search {
  criterion: Criterion,
  last_stage: Stage? = none,
  cooling: Cooling = Cooling.new(),
  earlier_finding: Finding = :unclear,
}

pub fn Search.new(criterion: Criterion) -> Search { Search { criterion } }

pub fn Search.add(edit self, stage: Stage, reading: Reading) {
  if @last_stage is some(before) and begins_cooling(stage, before) {
    @earlier_finding = @finding()
    @cooling = Cooling.new()
  }

  @cooling.add(reading)
  @last_stage = stage
}

pub fn Search.finding(self) -> Finding {
  if @earlier_finding is not :unclear { return @earlier_finding }
  match @criterion {
    :fastest_rise(critical_kelvins) => {
      found = peak.find(@cooling.summaries, critical_kelvins) else return :unclear
      :between(found.warmer, found.colder)
    }
    :reaching(threshold) => {
      found = crossing.find(@cooling.summaries, threshold) else return :unclear
      :reached(found.warmer, found.colder, threshold)
    }
  }
}

// Clumping also rises with the time that it's given, so stages with different sweeps can't be
// compared.
fn begins_cooling(stage: Stage, before: Stage) -> Bool {
  stage.temperature > before.temperature or stage.sweeps != before.sweeps
}
