import ./experiment { Experiment }
import ./physics { Sample }
import ./plain_film
import ./schedule { Stage }

type SmallEdge = Int where 3 <= it <= 7

fn expect_plain_widths(setup: Setup, sweeps: Int, samples: [Sample]) -> List<Width> {
  var experiment = Experiment.new(setup)
  experiment.run(Stage { temperature: 200, sweeps })
  found = measure(Grid.of(experiment.lattice), setup)
  for sample in samples {
    (sites, is_capped) = plain_film.width(experiment.lattice.crystal(sample))
    expect found[sample].is_capped == is_capped
    expect (found[sample].sites - sites).abs() < 1e-12
  }

  found
}

test "a sample's width is the plain version's" (
  edge: SmallEdge,
  share: u8,
  seed: u64,
  sample: Sample,
) {
  b_count = 1 + (edge * edge * edge - 2) * Int(share) / 255
  _ = expect_plain_widths(Setup { edge, b_count, attraction: 12, seed }, Int(seed % 4), [sample])
}

test "each sample is capped or not by itself" {
  setup = Setup { edge: 7, b_count: 171, attraction: 12, seed: 1 }
  found = expect_plain_widths(setup, 30, List.filled_by(64, sample => sample))
  expect 0 < found.count(width => width.is_capped) < 64
}

// Only the pairs along z can cross between the two slabs, so clumping stays well above a tenth.
test "two slabs are capped at half the size, rounded down" {
  atoms = Grid {
    edge: 7,
    words: List.filled_by(343, i => if i < 147 { u64.max_value() } else { 0 }),
  }

  expect measure(atoms, Setup { edge: 7, b_count: 147, attraction: 12, seed: 1 })
    == List.filled(64, Width { sites: 3.0, is_capped: true })
}

// A random mix of 15 B and 49 A has 70 unlike pairs.
test "a clumping of exactly a tenth has faded" {
  setup = Setup { edge: 4, b_count: 15, attraction: 12, seed: 1 }
  expect has_faded(setup, 63) and not has_faded(setup, 62)
}
