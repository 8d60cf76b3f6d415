// What it means for an atom to be live, in words that only claims use. A site is an index in a
// Grid.
import ./cube { Point }
import ./grid { Grid }
import ./physics { Edge }
import ./samples { site_with_index }

pub spec fn is_b(atoms: Grid, sample: Int, site: Int) -> Bool {
  has_bit(atoms.words.get(site) else 0, sample)
}

pub spec fn is_at_electrode(atoms: Grid, sample: Int, site: Int) -> Bool {
  site_with_index(site, atoms.edge).z == if is_b(atoms, sample, site) { atoms.edge - 1 } else { 0 }
}

// A step wraps around in x and y, but not in z.
pub spec fn is_step(from: Point, to: Point, edge: Edge) -> Bool {
  opaque
  to == from.plus(-1, 0, 0).inside(edge)
    or to == from.plus(1, 0, 0).inside(edge)
    or to == from.plus(0, -1, 0).inside(edge)
    or to == from.plus(0, 1, 0).inside(edge)
    or to == from.plus(0, 0, -1)
    or to == from.plus(0, 0, 1)
}

// Whether a step through an atom's own ingredient leads from one site to the other.
pub spec fn is_link(atoms: Grid, sample: Int, from: Int, to: Int) -> Bool {
  is_step(site_with_index(from, atoms.edge), site_with_index(to, atoms.edge), atoms.edge)
    and is_b(atoms, sample, from) == is_b(atoms, sample, to)
}

pub spec fn is_joined_within(atoms: Grid, sample: Int, site: Int, steps: Int) -> Bool {
  decreases steps

  if is_at_electrode(atoms, sample, site) { return true }
  steps > 0 and any next in 0..atoms.words.size {
    is_link(atoms, sample, site, next) and is_joined_within(atoms, sample, next, steps - 1)
  }
}

// A count with no limit.
pub spec data Steps { count: Int }

// Whether an atom can get to its own electrode through its own ingredient, by a way of any length.
pub spec fn is_joined(atoms: Grid, sample: Int, site: Int) -> Bool {
  opaque
  any steps: Steps { is_joined_within(atoms, sample, site, steps.count) }
}
