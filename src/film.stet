// The crystal as a film, with A's electrode on the layer z = 0 and B's on the last layer.
part proofs/film

import parallel
import ./cube { Point, wrapped }
import ./grid { Grid }
import ./model
import ./physics { Edge }
import ./samples { every_index_has_a_site, site_with_index }
import ./ways { Steps, is_at_electrode, is_joined, is_joined_within, is_link, is_step }
import ./worklist { Worklist }

// A bit of `live` is set where its sample's atom is joined to its own electrode.
pub type Film { pub readonly atoms: Grid, pub readonly live: Grid }

pub fn Film.new(take atoms: Grid) -> Film {
  claim result.atoms == old atoms, result.live.edge == result.atoms.edge

  // An atom is live exactly when it's joined to its own electrode in its own sample.
  claim every sample in 0..64 {
    every site, word in result.live.words {
      has_bit(word, sample) == is_joined(result.atoms, sample, site)
    }
  }

  live = Grid { edge: atoms.edge, words: find_live(atoms) }
  Film { atoms, live }
}

// A site is only visited again when it has gained a sample, so a winding way costs little. The
// passes go up and down by turns, since A mostly spreads up and B down.
fn find_live(atoms: Grid) -> List<u64> {
  claim result.size == atoms.words.size,
    every sample in 0..64 {
      every site in 0..result.size {
        has_bit(result[site], sample) == is_joined(atoms, sample, site)
      }
    }

  var live = List.filled_by(atoms.words.size, site => at_electrode(atoms, site))
  var waiting = marked_sites(live), is_upward = true
  proof starts_under_way(atoms, live, waiting)
  while not waiting.is_empty() {
    // Only joined atoms are marked, and a site is waiting unless it has passed its marks on.
    invariant is_under_way(atoms, live, waiting)

    blocks = waiting.block_count()
    for turn in 0..blocks {
      block = if is_upward { turn } else { blocks - 1 - turn }
      loop {
        spec (before, waited) = (live, waiting)
        site = waiting.next_in(block) else break
        pass_on(atoms, site, live[site], edit live, edit waiting)
        proof stays_under_way(atoms, site, before, waited, live, waiting)
      }
    }

    is_upward = not is_upward
  }

  proof ends_with_the_joined(atoms, live, waiting)
  live
}

// The samples whose atom at this site lies in its own electrode's layer.
inline fn at_electrode(atoms: Grid, site: Size) -> u64 {
  require site < atoms.words.size
  claim every sample in 0..64 {
    has_bit(result, sample) == is_at_electrode(atoms, sample, site)
  }

  layer = atoms.edge * atoms.edge
  if site < layer { return ~atoms.words[site] }
  if site >= atoms.words.size - layer { atoms.words[site] } else { 0 }
}

// The samples in which A has a path from one electrode to the other, and those in which B has.
pub fn Film.paths(self) -> (u64, u64) {
  edge = @atoms.edge
  var of_a: u64 = 0, of_b: u64 = 0
  for y in 0..edge {
    for x in 0..edge {
      of_a |= @live.at(x, y, edge - 1) & ~@atoms.at(x, y, edge - 1)
      of_b |= @live.at(x, y, 0) & @atoms.at(x, y, 0)
    }
  }

  (of_a, of_b)
}

// Marks the atoms that are at most `reach` steps from a junction, through their own ingredient.
// It reuses the memory of `live`, without which size 512 wouldn't fit in 5 GiB.
pub fn Film.into_usable(take self, reach: Int) -> Grid {
  var reached = parallel.filled_by(@atoms.words.size, site => @in_junction(site))
  var front = marked_sites(reached)

  // A step reads one list and marks another, so that no mark travels twice in it.
  var further = take @live.words, gainers = Worklist.new(reached.size)
  further.copy_from(reached)
  for _ in 0..reach {
    if front.is_empty() { break }
    front.drain(site => pass_on(@atoms, site, reached[site], edit further, edit gainers))
    gainers.drain(site => {
      reached[site] = further[site]
      front.add_if(true, site)
    })
  }

  Grid { edge: @atoms.edge, words: reached }
}

// The samples whose atom at this site is live, and one step from a live atom of the other kind.
inline fn Film.in_junction(self, site: Size) -> u64 {
  var partners: u64 = 0
  for other in neighbors(site, @atoms.edge) {
    partners |= (@atoms.words[site] ^ @atoms.words[other]) & @live.words[other]
  }

  partners & @live.words[site]
}

fn marked_sites(marks: [u64]) -> Worklist {
  claim every site in 0..marks.size { marks[site] == 0 or result.has(site) }

  var marked = Worklist.new(marks.size)
  for site, samples in marks { marked.add_if(samples != 0, site) }
  marked
}

// In each of `samples`, marks the atoms of a site's own ingredient that are one step from it. The
// sites that gain a mark are added to `waiting`.
inline fn pass_on(
  atoms: Grid,
  site: Size,
  samples: u64,
  edit marks: [u64],
  edit waiting: Worklist,
) {
  spec size = atoms.words.size
  require site < atoms.words.size, marks.size == atoms.words.size, (samples & ~marks[site]) == 0
  claim every other in 0..size {
    if (old waiting).has(other) or marks[other] != (old marks)[other] { waiting.has(other) }
  }

  claim every sample in 0..64 {
    every other in 0..size {
      has_bit(marks[other], sample)
        == (has_bit((old marks)[other], sample)
          or (has_bit(samples, sample) and is_link(atoms, sample, other, site)))
    }
  }

  own = atoms.words[site]
  others = neighbors(site, atoms.edge)
  prove every other in 0..size {
    if other != site {
      others.has(other) == is_step(
        site_with_index(other, atoms.edge),
        site_with_index(site, atoms.edge),
        atoms.edge,
      )
    }
  } by {
    neighbors_are_steps(site, other, atoms.edge)
  }

  for done, other in others {
    invariant every i in 0..size {
      if (old waiting).has(i) or marks[i] != (old marks)[i] { waiting.has(i) }
    }

    invariant every sample in 0..64 {
      every i in 0..size {
        has_bit(marks[i], sample)
          == (has_bit((old marks)[i], sample)
            or (others[..done].has(i)
              and has_bit(samples, sample)
              and has_bit(own, sample) == has_bit(atoms.words[i], sample)))
      }
    }

    prove every i in 0..size {
      others[..done + 1].has(i) == (others[..done].has(i) or i == other)
    }

    gained = samples & ~(own ^ atoms.words[other]) & ~marks[other]
    marks[other] |= gained
    waiting.add_if(gained != 0, other)
  }
}

// The sites that are one step away. A step that would leave the film stays where it is.
inline fn neighbors(site: Size, edge: Edge) -> [Size; 6] {
  (x, y, z) = (site % edge, site / edge % edge, site / edge / edge)
  layer = edge * edge
  [
    if x > 0 { site - 1 } else { site - 1 + edge },
    if x < edge - 1 { site + 1 } else { site + 1 - edge },
    if y > 0 { site - edge } else { site - edge + layer },
    if y < edge - 1 { site + edge } else { site + edge - layer },
    if z > 0 { site - layer } else { site },
    if z < edge - 1 { site + layer } else { site },
  ]
}
