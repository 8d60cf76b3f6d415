import ./grid { Grid }
import ./lattice { Lattice }
import ./physics { Sample }
import ./plain_film

type SmallEdge = Int where 3 <= it <= 6
type SmallReach = Int where 0 <= it <= 3

test "a sample's paths and shares are the plain version's" (
  edge: SmallEdge,
  share: u8,
  reach: SmallReach,
  seed: u64,
  sample: Sample,
) {
  sites = edge * edge * edge
  b_count = 1 + (sites - 2) * Int(share) / 255
  mixed = Lattice.mixed(edge, b_count, seed)
  setup = Setup { edge, b_count, attraction: 12, seed }
  score = measure(Film.new(Grid.of(mixed)), setup, reach)[sample]

  expected = plain_film.paths_and_shares(mixed.crystal(sample), reach)
  expect score.has_a_path == expected.has_a_path
  expect score.has_b_path == expected.has_b_path
  expect score.a_live == expected.a_live
  expect score.b_live == expected.b_live
  expect score.usable == expected.usable
}
