// Takes the 64 samples through a schedule's stages, and measures them after each.
import ./choices { Choices }
import ./course { Course }
import ./model
import ./sweeps { Sharing }
import ./lattice { Lattice }
import ./physics { Attraction, Chances, Edge, Kelvin, sample_count }
import ./plain { Crystal }
import ./schedule { Stage }

// Clumping means nothing without some of each ingredient.
pub data Setup { edge: Edge, b_count: Int, attraction: Attraction, seed: u64 }
  where 0 < b_count < edge * edge * edge

pub fn Setup.site_count(self) -> Int { @edge * @edge * @edge }

// The clumping of a sample that has this many unlike pairs of sites.
pub fn Setup.clumping(self, unlike: Int) -> F64 {
  // There are three pairs to a site, and each has this chance of being unlike in a random mix.
  sites = F64(@site_count())
  b_count = F64(@b_count)
  unlike_chance = 2.0 * b_count * (sites - b_count) / (sites * (sites - 1.0))
  1.0 - F64(unlike) / (3.0 * sites * unlike_chance)
}

// What the model makes of one sample in a stage.
pub spec fn Setup.after(
  self,
  crystal: Crystal,
  sample: Int,
  stage: Stage,
  sweeps_done: Int,
) -> Crystal {
  plan = Course { chances: Chances.new(@attraction, stage.temperature), sample }
  plan.after_sweeps(crystal, Choices.new(@seed, @edge), sweeps_done, stage.sweeps)
}

pub type Experiment {
  pub readonly setup: Setup,
  pub readonly lattice: Lattice,
  pub readonly sweeps_done: Int,
}
  claim @lattice.edge == @setup.edge

// Clumping is the share of a random mix's unlike bonds that a sample has got rid of (Warren and
// Cowley's parameter). It's 0 for a random mix, and approaches 1 as the ingredients separate.
pub data Reading { temperature: Kelvin, clumping: List<F64> } where clumping.size == sample_count

pub fn Experiment.new(setup: Setup) -> Experiment {
  claim result.setup == setup, result.sweeps_done == 0
  claim every sample in 0..64 {
    model.b_count(result.lattice.sample(sample)) == setup.b_count
  }

  Experiment {
    setup,
    lattice: Lattice.mixed(setup.edge, setup.b_count, setup.seed),
    sweeps_done: 0,
  }
}

pub fn Experiment.run(edit self, stage: Stage, sharing: Sharing = Sharing {}) {
  spec before = old @lattice
  claim @setup == old @setup, @sweeps_done == old @sweeps_done + stage.sweeps

  // Every sample keeps exactly its number of each ingredient.
  claim if sharing.is_proved(@setup.edge) {
    every sample in 0..64 {
      model.b_count(@lattice.sample(sample)) == model.b_count(before.sample(sample))
    }
  }

  // At zero temperature, no sample's energy rises. With no attraction, there's no energy to raise.
  claim if sharing.is_proved(@setup.edge) and stage.temperature == 0 and @setup.attraction > 0 {
    every sample in 0..64 {
      model.energy(@lattice.sample(sample)) <= model.energy(before.sample(sample))
    }
  }

  // Every sample goes as the model does, and so as the plain version does (`Comparison.follow`).
  claim if sharing.is_proved(@setup.edge) {
    every sample in 0..64 {
      @lattice.sample(sample)
        == @setup.after(before.sample(sample), sample, stage, old @sweeps_done)
    }
  }

  chances = Chances.new(@setup.attraction, stage.temperature)
  choices = Choices.new(@setup.seed, @setup.edge)
  @lattice.sweep(chances, choices, @sweeps_done, stage.sweeps, sharing)
  @sweeps_done += stage.sweeps
}

pub fn Experiment.measure(self, temperature: Kelvin) -> Reading {
  // No reading is given unless this holds, however the sweeps were shared.
  claim every sample in 0..64 { model.b_count(@lattice.sample(sample)) == @setup.b_count }

  if @lattice.b_counts() != [@setup.b_count; sample_count] {
    panic("a sample gained or lost atoms")
  }

  Reading { temperature, clumping: @lattice.unlike_bonds().map(unlike => @setup.clumping(unlike)) }
}

pub fn Reading.mean(self) -> F64 { @clumping.sum() / F64(sample_count) }

// The standard error of the mean.
pub fn Reading.error(self) -> F64 {
  mean = @mean()
  (@clumping.sum(value => (value - mean).powi(2)) / F64(sample_count * (sample_count - 1))).sqrt()
}
