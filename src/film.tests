import ./lattice { Lattice }
import ./physics { Sample }
import ./plain { Site }
import ./plain_film

type SmallEdge = Int where 3 <= it <= 7

fn marked(marks: Grid, sample: Sample) -> Set<Site> {
  var found = Set<Site>()
  plain.each_site(marks.edge, site => {
    if (marks.at(site.x, site.y, site.z) >> sample) & 1 == 1 { found.add(site) }
  })

  found
}

// Each of the first samples has B at its own list of sites, and all else is A.
fn film_with(edge: Edge, b_sites: [List<Site>]) -> Film {
  var words = List.filled(edge * edge * edge, u64(0))
  for sample, sites in b_sites {
    for site in sites {
      words[(site.z * edge + site.y) * edge + site.x] |= u64(1) << sample
    }
  }

  Film.new(Grid { edge, words })
}

fn Film.live_b(self, sample: Sample) -> Set<Site> {
  marked(@live, sample).intersection(marked(@atoms, sample))
}

test "a sample's live atoms are the plain version's" (
  edge: SmallEdge,
  share: u8,
  seed: u64,
  sample: Sample,
) {
  crystal = Lattice.mixed(edge, edge * edge * edge * Int(share) / 255, seed)
  expect marked(Film.new(Grid.of(crystal)).live, sample) == plain_film.live(crystal.crystal(sample))
}

// The thread hangs from B's electrode, and then goes down and up the film seven times.
test "a winding thread is live as far as its first gap, whatever the other samples hold" {
  var thread: List<Site> = [Site { x: 0, y: 3, z: 14 }]
  for turn in 0..7 {
    for i in 0..14 {
      thread.push(Site { x: 2 * turn, y: 3, z: if turn % 2 == 0 { 13 - i } else { i } })
    }

    thread.push(Site { x: 2 * turn + 1, y: 3, z: if turn % 2 == 0 { 0 } else { 13 } })
  }

  film = film_with(15, [thread, thread[..50] + thread[51..], copy thread[1..]])
  expect film.live_b(0) == Set.of(thread)
  expect film.live_b(1) == Set.of(thread[..50])
  expect film.live_b(2).is_empty()
}

test "a step wraps around in x and y, but not in z" {
  joined: List<Site> = [
    Site { x: 0, y: 0, z: 3 },
    Site { x: 0, y: 0, z: 2 },
    Site { x: 3, y: 0, z: 2 },
    Site { x: 3, y: 3, z: 2 },
  ]
  expect film_with(4, [joined + [Site { x: 0, y: 0, z: 0 }]]).live_b(0) == Set.of(joined)
}

test "a sample's usable atoms are the plain version's" (
  edge: SmallEdge,
  share: u8,
  seed: u64,
  sample: Sample,
) {
  crystal = Lattice.mixed(edge, edge * edge * edge * Int(share) / 255, seed)
  film = Film.new(Grid.of(crystal))
  for reach in [0, 1, 3, Int.max_value()] {
    expect marked(film.into_usable(reach), sample)
      == plain_film.usable(crystal.crystal(sample), reach)
  }
}

fn layers(edge: Edge, from: Int, to: Int) -> List<Site> {
  var sites = List<Site>()
  plain.each_site(edge, site => {
    if from <= site.z < to { sites.push(site) }
  })

  sites
}

test "each step of reach adds a layer to both slabs, unless they're on the wrong electrodes" {
  reach = each(0..5)
  usable = film_with(8, [layers(8, 3, 8), layers(8, 0, 3)]).into_usable(reach)
  expect marked(usable, 0) == Set.of(layers(8, 2 - reach, 4 + reach))
  expect marked(usable, 1).is_empty()
}
