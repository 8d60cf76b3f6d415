// The crystal as a film, with A's electrode on the layer z = 0 and B's on the last layer.
import parallel
import ./grid { Grid }
import ./physics { Edge }
import ./worklist { Worklist }

// A bit of `live` is set where its sample's atom is joined to its own electrode.
pub type Film { pub readonly atoms: Grid, pub readonly live: Grid }

pub fn Film.new(take atoms: Grid) -> Film {
  live = Grid { edge: atoms.edge, words: find_live(atoms) }
  Film { atoms, live }
}

// A site is only visited again when it has gained a sample, so a winding way costs little. The
// passes go up and down by turns, since A mostly spreads up and B down.
fn find_live(atoms: Grid) -> List<u64> {
  var live = List.filled_by(atoms.words.size, site => at_electrode(atoms, site))
  var waiting = marked_sites(live), is_upward = true
  while not waiting.is_empty() {
    blocks = waiting.block_count()
    for turn in 0..blocks {
      block = if is_upward { turn } else { blocks - 1 - turn }
      while waiting.next_in(block) is some(site) {
        pass_on(atoms, site, live[site], edit live, edit waiting)
      }
    }

    is_upward = not is_upward
  }

  live
}

// The samples whose atom at this site lies in its own electrode's layer.
inline fn at_electrode(atoms: Grid, site: Size) -> u64 {
  layer = atoms.edge * atoms.edge
  if site < layer { return ~atoms.words[site] }
  if site >= atoms.words.size - layer { atoms.words[site] } else { 0 }
}

// The samples in which A has a path from one electrode to the other, and those in which B has.
pub fn Film.paths(self) -> (u64, u64) {
  edge = @atoms.edge
  var of_a: u64 = 0, of_b: u64 = 0
  for y in 0..edge {
    for x in 0..edge {
      of_a |= @live.at(x, y, edge - 1) & ~@atoms.at(x, y, edge - 1)
      of_b |= @live.at(x, y, 0) & @atoms.at(x, y, 0)
    }
  }

  (of_a, of_b)
}

// Marks the atoms that are at most `reach` steps from a junction, through their own ingredient.
// It reuses the memory of `live`, without which size 512 wouldn't fit in 5 GiB.
pub fn Film.into_usable(take self, reach: Int) -> Grid {
  var reached = parallel.filled_by(@atoms.words.size, site => @in_junction(site))
  var front = marked_sites(reached)

  // A step reads one list and marks another, so that no mark travels twice in it.
  var further = take @live.words, gainers = Worklist.new(reached.size)
  further.copy_from(reached)
  for _ in 0..reach {
    if front.is_empty() { break }
    front.drain(site => pass_on(@atoms, site, reached[site], edit further, edit gainers))
    gainers.drain(site => {
      reached[site] = further[site]
      front.add_if(true, site)
    })
  }

  Grid { edge: @atoms.edge, words: reached }
}

// The samples whose atom at this site is live, and one step from a live atom of the other kind.
inline fn Film.in_junction(self, site: Size) -> u64 {
  var partners: u64 = 0
  for other in neighbors(site, @atoms.edge) {
    partners |= (@atoms.words[site] ^ @atoms.words[other]) & @live.words[other]
  }

  partners & @live.words[site]
}

fn marked_sites(marks: [u64]) -> Worklist {
  var marked = Worklist.new(marks.size)
  for site, samples in marks { marked.add_if(samples != 0, site) }
  marked
}

// In each of `samples`, marks the atoms of a site's own ingredient that are one step from it. The
// sites that gain a mark are added to `waiting`.
inline fn pass_on(
  atoms: Grid,
  site: Size,
  samples: u64,
  edit marks: [u64],
  edit waiting: Worklist,
) {
  own = atoms.words[site]
  for other in neighbors(site, atoms.edge) {
    gained = samples & ~(own ^ atoms.words[other]) & ~marks[other]
    marks[other] |= gained
    waiting.add_if(gained != 0, other)
  }
}

// The sites that are one step away. A step that would leave the film stays where it is.
inline fn neighbors(site: Size, edge: Edge) -> [Size; 6] {
  (x, y, z) = (site % edge, site / edge % edge, site / edge / edge)
  layer = edge * edge
  [
    if x > 0 { site - 1 } else { site - 1 + edge },
    if x < edge - 1 { site + 1 } else { site + 1 - edge },
    if y > 0 { site - edge } else { site - edge + layer },
    if y < edge - 1 { site + edge } else { site + edge - layer },
    if z > 0 { site - layer } else { site },
    if z < edge - 1 { site + layer } else { site },
  ]
}
