// An experiment whose sweeps are timed, and which the plain version may follow.
import ./comparison { Comparison }
import ./experiment { Experiment, Reading, Setup }
import ./physics { Sample }
import ./report
import ./schedule { Stage }

pub type Trial { pub readonly experiment: Experiment, comparison: Comparison?, time: Duration = 0s }

// The plain version follows the `compared` sample, if there is one.
pub fn Trial.new(setup: Setup, compared: Sample?) -> Trial {
  experiment = Experiment.new(setup)
  comparison = compared.map(sample => Comparison.new(experiment, sample))
  Trial { experiment, comparison }
}

pub fn Trial.run(edit self, stage: Stage) -> Reading {
  start = Clock.monotonic()
  @experiment.run(stage)
  @time += Clock.monotonic() - start
  @experiment.measure(stage.temperature)
}

// Checks the stage that was just run. The plain version is slow, so this is apart from `run`, and
// the stage's results needn't wait for it.
pub fn Trial.compare(edit self, stage: Stage) {
  if edit @comparison is some(plain) and not plain.follow(@experiment, stage) {
    panic("the sample differs from the plain version")
  }
}

// Returns no lines if there were no sweeps to time.
pub fn Trial.speeds(self) -> List<Text> {
  if @experiment.sweeps_done <= 0 or @time <= 0s { return [] }
  var lines: List<Text> = [report.speed(@experiment.setup, @experiment.sweeps_done, @time)]
  if @comparison is some(plain) { lines.push(report.race(@time, plain.plain_time)) }
  lines
}
