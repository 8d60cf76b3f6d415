// A word for each site, in straight lines and flat layers. The lattice's own lines slant through
// every layer, which suits the swaps but not the measuring of a film.
import parallel
import ./lattice { Lattice }
import ./model
import ./physics { Edge }
import ./samples { site_with_index }
import ./tally { Counts }

pub data Grid { edge: Edge, words: List<u64> } where words.size == edge * edge * edge

// A bit is set where its sample holds B.
pub fn Grid.of(crystal: Lattice) -> Grid {
  claim result.edge == crystal.edge,
    every sample in 0..64 {
      every site, word in result.words {
        has_bit(word, sample)
          == model.is_b(crystal.sample(sample), site_with_index(site, crystal.edge))
      }
    }

  edge = crystal.edge
  words = parallel.filled_by(
    edge * edge * edge,
    i => crystal.site(i % edge, i / edge % edge, i / edge / edge),
  )
  Grid { edge, words }
}

pub inline fn Grid.at(self, x: Int, y: Int, z: Int) -> u64 { @words[(z * @edge + y) * @edge + x] }

// Counts, for each sample, the sites (x, y, z) whose word has that sample's bit set.
pub fn count(edge: Edge, word: pure fn(Int, Int, Int) -> u64) -> Counts {
  tally.add_up(parallel.filled_by(edge, z => tally.of_words(edge, (x, y) => word(x, y, z))))
}
