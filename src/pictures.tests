import ./grid { Grid }
import ./plain { Site }
import ./plain_film

test "a snapshot shows the sample's own sites" (seed: u64, sample: Sample) {
  edge = each(5, 6)
  lattice = Lattice.mixed(edge, 60, seed)
  crystal = lattice.crystal(sample)
  lines = Snapshot.new(lattice, sample, 0).lines
  expect lines.size == 3
  for y in 0..6 {
    for x, block in lines[y / 2].char_list() {
      is_filled = block == '█' or block == if y % 2 == 0 { '▀' } else { '▄' }
      expect is_filled == (y < edge and crystal.holds_b(Site { x, y, z: 0 }))
    }
  }
}

test stages_to_draw {
  1 => [1]
  3 => [1, 2, 3]
  5 => [1, 2, 3, 5]
}

test "the gallery spreads its choices over the schedule" {
  snapshots = stages_to_draw(10).map(number => Snapshot {
    temperature: Kelvin.units(500 * (10 - number)),
    width: 3,
    lines: ["▄ █", "▀  "],
  })

  expect Gallery { ..Gallery.new(7, 10), snapshots }.draw(3) == """
    Sample 7 at z = 0, with B filled in:

    4.5 K           3 K             1.5 K           0 K
    ┌───┐           ┌───┐           ┌───┐           ┌───┐
    │▄ █│           │▄ █│           │▄ █│           │▄ █│
    │▀  │           │▀  │           │▀  │           │▀  │
    └───┘           └───┘           └───┘           └───┘
    """
}

test "the gallery fits a terminal, and says when it shows only a corner" {
  edge = each(15, 16, 36, 37)
  snapshot = Snapshot.new(Lattice.mixed(edge, 0, 1), 0, 300)
  snapshots = List.filled(each(1, 3, 5), snapshot)
  text = Gallery { ..Gallery.new(0, snapshots.size), snapshots }.draw(edge)
  expect text.lines().all(line => line.char_count() <= 80)
  expect text.contains("a corner") == (edge == 37)
}

test "a side view has the sample's slice at y = 0, with B's electrode at the top" (
  share: u8,
  seed: u64,
  sample: Sample,
) {
  lattice = Lattice.mixed(5, 125 * Int(share) / 255, seed)
  crystal = lattice.crystal(sample)
  live = plain_film.live(crystal)
  view = Sheet.side_view(Film.new(Grid.of(lattice)))
  var colors = List<Color>.filled(125, 0)
  for z in 0..5 {
    paint_sample(view.atoms.chunk(4 - z, 125), view.stranded.chunk(4 - z, 125), sample, edit colors)
    for left, color in colors {
      site = Site { x: left / 25, y: 0, z }
      expect color == if not live.has(site) { 3 } else { u8(crystal.holds_b(site)) }
    }
  }
}
