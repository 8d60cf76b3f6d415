import ./experiment { Experiment }
import ./physics { Sample }
import ./plain { Crystal, Site }
import ./schedule { Stage }

type SmallEdge = Int where 3 <= it <= 7

// The ticket's words, for one sample. A clumping is `kept` out of `mixed`, in whole numbers.
fn plain_width(crystal: Crystal) -> Width {
  edge = crystal.edge
  sites = crystal.is_b.size
  mixed = 6 * crystal.b_count() * (sites - crystal.b_count())
  var before = mixed
  for r in 1..=edge / 2 {
    var kept = mixed
    plain.each_site(edge, site => {
      others = [
        Site { ..site, x: (site.x + r) % edge },
        Site { ..site, y: (site.y + r) % edge },
        Site { ..site, z: (site.z + r) % edge },
      ]
      kept -= (sites - 1) * others.count(other => crystal.holds_b(other) != crystal.holds_b(site))
    })

    if 10 * kept <= mixed {
      short_of_r = F64(mixed - 10 * kept) / F64(10 * (before - kept))
      return Width { sites: F64(r) - short_of_r, is_capped: false }
    }

    before = kept
  }

  Width { sites: F64(edge / 2), is_capped: true }
}

fn expect_plain_widths(setup: Setup, sweeps: Int, samples: [Sample]) -> List<Width> {
  var experiment = Experiment.new(setup)
  experiment.run(Stage { temperature: 200, sweeps })
  found = measure(Grid.of(experiment.lattice), setup)
  for sample in samples {
    expected = plain_width(experiment.lattice.crystal(sample))
    expect found[sample].is_capped == expected.is_capped
    expect (found[sample].sites - expected.sites).abs() < 1e-12
  }

  found
}

test "a sample's width is the plain version's" (
  edge: SmallEdge,
  share: u8,
  seed: u64,
  sample: Sample,
) {
  b_count = 1 + (edge * edge * edge - 2) * Int(share) / 255
  _ = expect_plain_widths(Setup { edge, b_count, attraction: 12, seed }, Int(seed % 4), [sample])
}

test "each sample is capped or not by itself" {
  setup = Setup { edge: 7, b_count: 171, attraction: 12, seed: 1 }
  found = expect_plain_widths(setup, 30, List.filled_by(64, sample => sample))
  expect 0 < found.count(width => width.is_capped) < 64
}

// Only the pairs along z can cross between the two slabs, so clumping stays well above a tenth.
test "two slabs are capped at half the size, rounded down" {
  atoms = Grid {
    edge: 7,
    words: List.filled_by(343, i => if i < 147 { u64.max_value() } else { 0 }),
  }

  expect measure(atoms, Setup { edge: 7, b_count: 147, attraction: 12, seed: 1 })
    == List.filled(64, Width { sites: 3.0, is_capped: true })
}

// A random mix of 15 B and 49 A has 70 unlike pairs.
test "a clumping of exactly a tenth has faded" {
  setup = Setup { edge: 4, b_count: 15, attraction: 12, seed: 1 }
  expect has_faded(setup, 63) and not has_faded(setup, 62)
}
