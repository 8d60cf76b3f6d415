// Why passing marks on, until no site is waiting, marks just the atoms that are joined.
part of film

spec fn is_marked(marks: [u64], sample: Int, site: Int) -> Bool {
  has_bit(marks.get(site) else 0, sample)
}

// Every marked atom is joined, and every atom at its electrode is marked.
spec fn is_sound(atoms: Grid, marks: [u64], sample: Int) -> Bool {
  every site in 0..atoms.words.size {
    (not is_marked(marks, sample, site) or is_joined(atoms, sample, site))
      and (not is_at_electrode(atoms, sample, site) or is_marked(marks, sample, site))
  }
}

// Every atom that's linked to this site is marked, if the site is.
spec fn has_passed_on(atoms: Grid, marks: [u64], sample: Int, site: Int) -> Bool {
  not is_marked(marks, sample, site) or every other in 0..atoms.words.size {
    not is_link(atoms, sample, other, site) or is_marked(marks, sample, other)
  }
}

spec fn is_under_way(atoms: Grid, marks: [u64], waiting: Worklist) -> Bool {
  opaque
  marks.size == atoms.words.size and every sample in 0..64 {
    is_sound(atoms, marks, sample) and every site in 0..atoms.words.size {
      waiting.has(site) or has_passed_on(atoms, marks, sample, site)
    }
  }
}

proof fn electrode_joins(atoms: Grid, sample: Int, site: Int) {
  require is_at_electrode(atoms, sample, site)
  claim is_joined(atoms, sample, site)
}

proof fn within_joins(atoms: Grid, sample: Int, site: Int, steps: Steps) {
  require is_joined_within(atoms, sample, site, steps.count)
  claim is_joined(atoms, sample, site)
}

proof fn link_joins(atoms: Grid, sample: Int, site: Int, next: Int) {
  require 0 <= next < atoms.words.size, is_link(atoms, sample, site, next)
  require is_joined(atoms, sample, next)
  claim is_joined(atoms, sample, site)

  prove every steps: Steps {
    if is_joined_within(atoms, sample, next, steps.count) { is_joined(atoms, sample, site) }
  } by {
    prove is_joined_within(atoms, sample, next, max(steps.count, 0))
    within_joins(atoms, sample, site, Steps { count: max(steps.count, 0) + 1 })
  }
}

proof fn starts_under_way(atoms: Grid, marks: [u64], waiting: Worklist) {
  require marks.size == atoms.words.size
  require every site in 0..marks.size { marks[site] == 0 or waiting.has(site) }
  require every site in 0..marks.size {
    every sample in 0..64 {
      has_bit(marks[site], sample) == is_at_electrode(atoms, sample, site)
    }
  }

  claim is_under_way(atoms, marks, waiting)

  prove every sample in 0..64 {
    every site in 0..marks.size {
      if is_at_electrode(atoms, sample, site) { is_joined(atoms, sample, site) }
    }
  } by {
    electrode_joins(atoms, sample, site)
  }
}

proof fn stays_under_way(
  atoms: Grid,
  site: Int,
  before: [u64],
  waited: Worklist,
  marks: [u64],
  waiting: Worklist,
) {
  require is_under_way(atoms, before, waited),
    0 <= site < atoms.words.size,
    marks.size == before.size
  require every other in 0..marks.size {
    if (waited.has(other) and other != site) or marks[other] != before[other] { waiting.has(other) }
  }

  require every sample in 0..64 {
    every other in 0..marks.size {
      is_marked(marks, sample, other)
        == (is_marked(before, sample, other)
          or (is_marked(before, sample, site) and is_link(atoms, sample, other, site)))
    }
  }

  claim is_under_way(atoms, marks, waiting)

  prove every sample in 0..64 {
    every other in 0..marks.size {
      if is_marked(before, sample, site) and is_link(atoms, sample, other, site) {
        is_joined(atoms, sample, other)
      }
    }
  } by {
    link_joins(atoms, sample, other, site)
  }
}

// With nothing left to pass on, the marks have followed every way out from the electrodes.
proof fn ways_are_marked(atoms: Grid, marks: [u64], sample: Int, steps: Int) {
  require is_sound(atoms, marks, sample)
  require every site in 0..atoms.words.size { has_passed_on(atoms, marks, sample, site) }
  claim every site in 0..atoms.words.size {
    if is_joined_within(atoms, sample, site, steps) { is_marked(marks, sample, site) }
  }

  decreases steps

  if steps > 0 { ways_are_marked(atoms, marks, sample, steps - 1) }
}

proof fn ends_with_the_joined(atoms: Grid, marks: [u64], waiting: Worklist) {
  require is_under_way(atoms, marks, waiting)
  require every site in 0..atoms.words.size { not waiting.has(site) }
  claim marks.size == atoms.words.size,
    every sample in 0..64 {
      every site in 0..marks.size {
        has_bit(marks[site], sample) == is_joined(atoms, sample, site)
      }
    }

  prove every sample in 0..64 {
    every site in 0..marks.size {
      has_bit(marks[site], sample) == is_joined(atoms, sample, site)
    }
  } by {
    prove every steps: Steps {
      if is_joined_within(atoms, sample, site, steps.count) { is_marked(marks, sample, site) }
    } by {
      ways_are_marked(atoms, marks, sample, steps.count)
    }
  }
}

// The site that has these coordinates.
proof fn site_at(site: Int, x: Int, y: Int, z: Int, edge: Edge) {
  require 0 <= x < edge, 0 <= y < edge, 0 <= z < edge, 0 <= site < edge * edge * edge
  claim (site == (z * edge + y) * edge + x) == (site_with_index(site, edge) == Point { x, y, z })

  model.one_index_each(site_with_index(site, edge), Point { x, y, z }, edge)
}

proof fn neighbors_are_steps(site: Size, other: Int, edge: Edge) {
  spec at = site_with_index(site, edge)

  require site < edge * edge * edge, 0 <= other < edge * edge * edge, other != site

  claim neighbors(site, edge).has(other) == is_step(site_with_index(other, edge), at, edge)

  every_index_has_a_site(site, edge)
  every_index_has_a_site(other, edge)

  // `neighbors` finds the same coordinates. Without this step, the search is long.
  unfold site_with_index(site, edge)
  site_at(site, at.x, at.y, at.z, edge)
  site_at(other, wrapped(at.x - 1, edge), at.y, at.z, edge)
  site_at(other, wrapped(at.x + 1, edge), at.y, at.z, edge)
  site_at(other, at.x, wrapped(at.y - 1, edge), at.z, edge)
  site_at(other, at.x, wrapped(at.y + 1, edge), at.z, edge)
  if at.z > 0 { site_at(other, at.x, at.y, at.z - 1, edge) }
  if at.z < edge - 1 { site_at(other, at.x, at.y, at.z + 1, edge) }
}
