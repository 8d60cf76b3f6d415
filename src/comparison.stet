// Checks one sample against the plain version, and times the two.
import ./choices { Choices }
import ./course { Course }
import ./experiment { Experiment }
import ./physics { Chances, Sample }
import ./plain { Crystal }
import ./replay
import ./schedule { Stage }

// Picking one sample's numbers out of the shared words is slow, so timing the replay would flatter
// the fast version. A second plain crystal is timed instead, with its own numbers and order.
pub type Comparison {
  sample: Sample,
  replayed: Crystal,
  sweeps_done: Int = 0,
  timed: Crystal,
  random_state: u64,
  pub readonly plain_time: Duration = 0s,
}

// The experiment mustn't have run yet.
pub fn Comparison.new(experiment: Experiment, sample: Sample) -> Comparison {
  require experiment.sweeps_done == 0
  claim result.sample == sample,
    result.replayed == experiment.lattice.sample(sample),
    result.sweeps_done == 0

  crystal = experiment.lattice.crystal(sample)
  Comparison { sample, replayed: crystal, timed: crystal, random_state: experiment.setup.seed }
}

// Takes the plain version through the stage that the experiment has just run, and returns whether
// the two agree on every site.
pub fn Comparison.follow(edit self, experiment: Experiment, stage: Stage) -> Bool {
  claim @replayed == experiment.setup.after(old @replayed, @sample, stage, old @sweeps_done)
  claim @sweeps_done == old @sweeps_done + stage.sweeps, @sample == old @sample
  claim result == (@replayed == experiment.lattice.sample(@sample))

  setup = experiment.setup
  chances = Chances.new(setup.attraction, stage.temperature)
  for done in 0..stage.sweeps {
    invariant @sweeps_done == old @sweeps_done + done

    replay.sweep(
      edit @replayed,
      chances,
      Choices.new(setup.seed, setup.edge),
      @sweeps_done,
      @sample,
    )
    @sweeps_done += 1
  }

  start = Clock.monotonic()
  for _ in 0..stage.sweeps { @timed.sweep(chances, edit @random_state) }
  @plain_time += Clock.monotonic() - start

  @replayed == experiment.lattice.crystal(@sample)
}
