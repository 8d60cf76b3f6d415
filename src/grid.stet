// A word for each site, in straight lines and flat layers. The lattice's own lines slant through
// every layer, which suits the swaps but not the measuring of a film.
import parallel
import ./lattice { Lattice }
import ./model
import ./physics { Edge }
import ./rows { lanes, row }
import ./samples { site_with_index }
import ./tally { Counts, Tally, line_digits, plane_digits }

pub data Grid { edge: Edge, words: List<u64> } where words.size == edge * edge * edge

// A bit is set where its sample holds B.
pub fn Grid.of(crystal: Lattice) -> Grid {
  claim result.edge == crystal.edge,
    every sample in 0..64 {
      every site, word in result.words {
        has_bit(word, sample)
          == model.is_b(crystal.sample(sample), site_with_index(site, crystal.edge))
      }
    }

  edge = crystal.edge
  words = parallel.filled_by(
    edge * edge * edge,
    i => crystal.site(i % edge, i / edge % edge, i / edge / edge),
  )
  Grid { edge, words }
}

pub inline fn Grid.at(self, x: Int, y: Int, z: Int) -> u64 { @words[(z * @edge + y) * @edge + x] }

// Counts, for each sample, the sites (x, y, z) whose word has that sample's bit set.
pub fn count(edge: Edge, word: pure fn(Int, Int, Int) -> u64) -> Counts {
  tally.add_up(parallel.filled_by(edge, z => count_in_layer(edge, (x, y) => word(x, y, z))))
}

simd fn count_in_layer(edge: Edge, word: fn(Int, Int) -> u64) -> Counts {
  var layer = Tally<plane_digits>.new()
  for y in 0..edge {
    // 1024 lines of this fit in `plane_digits`.
    invariant layer.most <= 384 * y

    layer.add(count_in_line(edge, x => word(x, y)))
  }

  layer.counts()
}

inline fn count_in_line(edge: Edge, word: fn(Int) -> u64) -> Tally<line_digits> {
  claim result.most <= 384

  var line = Tally<line_digits>.new(), x = 0
  while x < edge {
    // A row is allowed 3 for each lane, so the longest line is allowed 384.
    invariant line.most * lanes == 3 * x, x % lanes == 0, x < edge + lanes

    ones = row(k => if x + k < edge { word(x + k) } else { 0 })
    line.add(tally.of_row(ones, [0; lanes], edge - x))
    x += lanes
  }

  line
}
