// Takes the 64 samples through a schedule's stages, and measures them after each.
import ./choices { Choices }
import ./lattice { Lattice }
import ./physics { Attraction, Chances, Edge, Kelvin, sample_count }
import ./schedule { Stage }

// Clumping means nothing without some of each ingredient.
pub data Setup { edge: Edge, b_count: Int, attraction: Attraction, seed: u64 }
  where 0 < b_count < edge * edge * edge

pub fn Setup.site_count(self) -> Int { @edge * @edge * @edge }

pub type Experiment {
  pub readonly setup: Setup,
  pub readonly lattice: Lattice,
  pub readonly sweeps_done: Int,
}

// Clumping is the share of a random mix's unlike bonds that a sample has got rid of (Warren and
// Cowley's parameter). It's 0 for a random mix, and approaches 1 as the ingredients separate.
pub data Reading { temperature: Kelvin, clumping: List<F64> } where clumping.size == sample_count

pub fn Experiment.new(setup: Setup) -> Experiment {
  Experiment {
    setup,
    lattice: Lattice.mixed(setup.edge, setup.b_count, setup.seed),
    sweeps_done: 0,
  }
}

pub fn Experiment.run(edit self, stage: Stage) {
  chances = Chances.new(@setup.attraction, stage.temperature)
  choices = Choices.new(@setup.seed, @setup.edge)
  @lattice.sweep(chances, choices, @sweeps_done, stage.sweeps)
  @sweeps_done += stage.sweeps
}

pub fn Experiment.measure(self, temperature: Kelvin) -> Reading {
  if @lattice.b_counts() != [@setup.b_count; sample_count] {
    panic("a sample gained or lost atoms")
  }

  // There are three bonds to a site, and each has this chance of being unlike in a random mix.
  sites = F64(@setup.site_count())
  b_count = F64(@setup.b_count)
  unlike_chance = 2.0 * b_count * (sites - b_count) / (sites * (sites - 1.0))
  clumping =
    @lattice.unlike_bonds().map(unlike => 1.0 - F64(unlike) / (3.0 * sites * unlike_chance))
  Reading { temperature, clumping }
}

pub fn Reading.mean(self) -> F64 { @clumping.sum() / F64(sample_count) }

// The standard error of the mean.
pub fn Reading.error(self) -> F64 {
  mean = @mean()
  (@clumping.sum(value => (value - mean).powi(2)) / F64(sample_count * (sample_count - 1))).sqrt()
}
