import ./grid { Grid }
import ./lattice { Lattice }
import ./physics { Sample }
import ./plain_film

type SmallEdge = Int where 3 <= it <= 6
type SmallReach = Int where 0 <= it <= 3

test "a sample's paths and shares are the plain version's" (
  edge: SmallEdge,
  share: u8,
  reach: SmallReach,
  seed: u64,
  sample: Sample,
) {
  sites = edge * edge * edge
  b_count = 1 + (sites - 2) * Int(share) / 255
  mixed = Lattice.mixed(edge, b_count, seed)
  setup = Setup { edge, b_count, attraction: 12, seed }
  score = measure(Film.new(Grid.of(mixed)), setup, reach)[sample]

  crystal = mixed.crystal(sample)
  live = plain_film.live(crystal).keys()
  live_a = live.filter(site => not crystal.holds_b(site))
  live_b = live.filter(site => crystal.holds_b(site))
  expect score.has_a_path == live_a.any(site => site.z == edge - 1)
  expect score.has_b_path == live_b.any(site => site.z == 0)
  expect score.a_live == F64(live_a.size) / F64(sites - b_count)
  expect score.b_live == F64(live_b.size) / F64(b_count)
  expect score.usable == F64(plain_film.usable(crystal, reach).size) / F64(sites)
}
