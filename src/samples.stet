// Reads one sample of a lattice's planes as the model's crystal. Only claims use this module.
import ./course { line_of, plane_of, site_at }
import ./cube { Point, sum_to, wrapped }
import ./model { is_b }
import ./physics { Edge }
import ./plain { Crystal }
import ./planes { Plane, View }

// Whether the planes make a cube, with none of them lent out.
pub spec fn is_whole(lattice: [Plane], edge: Edge) -> Bool {
  lattice.size == edge and every plane in lattice { plane.edge == edge and plane.has_sites() }
}

pub spec fn holds_b(lattice: [Plane], edge: Edge, sample: Int, site: Point) -> Bool {
  lattice.get(plane_of(site, edge)) is some(plane)
    and has_bit(plane.word(line_of(site, edge), site.z), sample)
}

pub spec fn crystal_of(lattice: [Plane], edge: Edge, sample: Int) -> Crystal {
  opaque

  claim result.edge == edge
  claim every i in 0..edge * edge * edge {
    result.is_b[i] == holds_b(lattice, edge, sample, site_with_index(i, edge))
  }

  Crystal {
    edge,
    is_b: range_list(0, edge * edge * edge)
      .map(i => holds_b(lattice, edge, sample, site_with_index(i, edge))),
  }
}

pub spec fn site_with_index(index: Int, edge: Edge) -> Point {
  opaque
  Point { x: index % edge, y: index / edge % edge, z: index / edge / edge }
}

pub proof fn every_index_has_a_site(index: Int, edge: Edge) {
  spec site = site_with_index(index, edge)

  require 0 <= index < edge * edge * edge

  claim site.inside(edge) == site, model.index(site, edge) == index
}

pub proof fn crystal_has_the_sites(lattice: [Plane], edge: Edge, sample: Int, site: Point) {
  require is_whole(lattice, edge)
  claim is_b(crystal_of(lattice, edge, sample), site) == holds_b(lattice, edge, sample, site)

  found = site_with_index(model.index(site, edge), edge)
  every_index_has_a_site(model.index(site, edge), edge)
  model.one_index_each(site, found, edge)
  course.same_place(site, found, edge)
  unfold is_b(crystal_of(lattice, edge, sample), site)
}

// Whether each plane shows its own part of the crystal.
pub spec fn shows(lattice: [Plane], crystal: Crystal, sample: Int) -> Bool {
  lattice.size == crystal.edge
    and every plane in 0..lattice.size { lattice[plane].shows(View { crystal, sample, plane }) }
}

pub proof fn shows_its_crystal(lattice: [Plane], edge: Edge, sample: Int) {
  spec crystal = crystal_of(lattice, edge, sample)

  require is_whole(lattice, edge), 0 <= sample < 64

  claim shows(lattice, crystal, sample)

  prove every plane in 0..edge { lattice[plane].shows(View { crystal, sample, plane }) } by {
    prove every line in 0..edge {
      every at in 0..edge {
        has_bit(lattice[plane].word(line, at), sample) == is_b(crystal, site_at(plane, line, at))
      }
    } by {
      crystal_has_the_sites(lattice, edge, sample, site_at(plane, line, at))
    }

    lattice[plane].shows_if_words_do(View { crystal, sample, plane })
  }
}

pub proof fn shows_no_other(lattice: [Plane], crystal: Crystal, sample: Int) {
  spec edge = crystal.edge

  require shows(lattice, crystal, sample)

  claim crystal == crystal_of(lattice, edge, sample)

  prove every i in 0..edge * edge * edge {
    crystal.is_b[i] == crystal_of(lattice, edge, sample).is_b[i]
  } by {
    site = site_with_index(i, edge)
    plane = plane_of(site, edge)
    every_index_has_a_site(i, edge)
    lattice[plane].has_the_site(View { crystal, sample, plane }, line_of(site, edge), site.z)
    course.same_place(site, site_at(plane, line_of(site, edge), site.z), edge)
  }
}

pub spec fn word(lattice: [Plane], plane: Int, line: Int, at: Int) -> u64 {
  if lattice.get(plane) is some(found) { found.word(line, at) } else { 0 }
}

// The number of B in one of the lattice's planes.
pub spec fn b_count(lattice: [Plane], plane: Int, sample: Int) -> Int {
  if lattice.get(plane) is some(found) { found.b_count(sample) } else { 0 }
}

proof fn word_is_site(
  lattice: [Plane],
  edge: Edge,
  sample: Int,
  plane: Int,
  line: Int,
  at: Int,
  site: Point,
) {
  require is_whole(lattice, edge),
    0 <= sample < 64,
    site.inside(edge) == site_at(plane, line, at).inside(edge)
  claim has_bit(word(lattice, wrapped(plane, edge), line, at), sample)
    == is_b(crystal_of(lattice, edge, sample), site)

  view = View { crystal: crystal_of(lattice, edge, sample), sample, plane: wrapped(plane, edge) }
  shows_its_crystal(lattice, edge, sample)
  lattice[view.plane].has_the_site(view, line, at)
  cube.add_to_both(plane, view.plane, at, edge)
  model.same_site(view.crystal, site, site_at(view.plane, line, at))
}

pub proof fn planes_hold_every_b(lattice: [Plane], edge: Edge, sample: Int) {
  spec crystal = crystal_of(lattice, edge, sample)

  require is_whole(lattice, edge), 0 <= sample < 64

  claim sum_to(edge, plane => b_count(lattice, plane, sample)) == model.b_count(crystal)

  prove every plane in 0..edge {
    every line in 0..edge {
      every at in 0..edge {
        has_bit(word(lattice, plane, line, at), sample)
          == is_b(crystal, site_at(plane, line, at).inside(edge))
      }
    }
  } by {
    word_is_site(lattice, edge, sample, plane, line, at, site_at(plane, line, at).inside(edge))
  }

  cube.total_by_planes(
    edge,
    site => Int(is_b(crystal, site)),
    (plane, line, at) => Int(has_bit(word(lattice, plane, line, at), sample)),
    0,
  )
  prove every plane in 0..edge {
    b_count(lattice, plane, sample) == sum_to(
      edge,
      line => sum_to(edge, at => Int(has_bit(word(lattice, plane, line, at), sample))),
    )
  } by {
    found = lattice[plane]
    prove every line in 0..edge {
      found.b_in_line(line, sample)
        == sum_to(edge, at => Int(has_bit(word(lattice, plane, line, at), sample)))
    } by {
      cube.same_sums(
        edge,
        at => Int(has_bit(found.word(line, at), sample)),
        at => Int(has_bit(word(lattice, plane, line, at), sample)),
      )
    }

    cube.same_sums(
      edge,
      line => found.b_in_line(line, sample),
      line => sum_to(edge, at => Int(has_bit(word(lattice, plane, line, at), sample))),
    )
  }

  cube.same_sums(
    edge,
    plane => b_count(lattice, plane, sample),
    plane => sum_to(
      edge,
      line => sum_to(edge, at => Int(has_bit(word(lattice, plane, line, at), sample))),
    ),
  )
}

// The unlike bonds that go from a site along x, along y and down z.
pub spec fn unlike_at(here: Plane, next: Plane, line: Int, at: Int, sample: Int) -> Int {
  own = has_bit(here.word(line, at), sample)
  Int(has_bit(next.word(line, at), sample) != own)
    + Int(has_bit(here.word(line + 1, at), sample) != own)
    + Int(has_bit(next.word(line + 1, at - 1), sample) != own)
}

pub spec fn unlike_in_line(here: Plane, next: Plane, line: Int, sample: Int) -> Int {
  sum_to(here.edge, at => unlike_at(here, next, line, at, sample))
}

pub spec fn unlike_in_plane(here: Plane, next: Plane, sample: Int) -> Int {
  sum_to(here.edge, line => unlike_in_line(here, next, line, sample))
}

// The unlike bonds that start in one of the lattice's planes.
pub spec fn unlike_count(lattice: [Plane], edge: Edge, plane: Int, sample: Int) -> Int {
  here = lattice.get(plane) else return 0
  next = lattice.get(wrapped(plane + 1, edge)) else return 0
  unlike_in_plane(here, next, sample)
}

spec fn unlike_from(crystal: Crystal, plane: Int, line: Int, at: Int) -> Int {
  model.unlike_from(crystal, site_at(plane, line, at).inside(crystal.edge))
}

proof fn site_has_its_bonds(
  lattice: [Plane],
  edge: Edge,
  sample: Int,
  plane: Int,
  line: Int,
  at: Int,
) {
  require is_whole(lattice, edge), 0 <= sample < 64, 0 <= plane < edge
  claim unlike_at(lattice[plane], lattice[wrapped(plane + 1, edge)], line, at, sample)
    == unlike_from(crystal_of(lattice, edge, sample), plane, line, at)

  site = site_at(plane, line, at).inside(edge)
  cube.move_both(site, site_at(plane, line, at), 1, 0, 0, edge)
  cube.move_both(site, site_at(plane, line, at), 0, 1, 0, edge)
  cube.move_both(site, site_at(plane, line, at), 0, 0, -1, edge)
  word_is_site(lattice, edge, sample, plane, line, at, site)
  word_is_site(lattice, edge, sample, plane + 1, line, at, site.along(:x, 1))
  word_is_site(lattice, edge, sample, plane, line + 1, at, site.along(:y, 1))
  word_is_site(lattice, edge, sample, plane + 1, line + 1, at - 1, site.along(:z, -1))
}

pub proof fn planes_hold_every_bond(lattice: [Plane], edge: Edge, sample: Int) {
  spec crystal = crystal_of(lattice, edge, sample)

  require is_whole(lattice, edge), 0 <= sample < 64

  claim sum_to(edge, plane => unlike_count(lattice, edge, plane, sample)) == model.energy(crystal)

  model.energy_by_sites(crystal)
  cube.total_by_planes(
    edge,
    site => model.unlike_from(crystal, site),
    (plane, line, at) => unlike_from(crystal, plane, line, at),
    0,
  )
  prove every plane in 0..edge {
    unlike_count(lattice, edge, plane, sample)
      == sum_to(edge, line => sum_to(edge, at => unlike_from(crystal, plane, line, at)))
  } by {
    (here, next) = (lattice[plane], lattice[wrapped(plane + 1, edge)])
    prove every line in 0..edge {
      unlike_in_line(here, next, line, sample)
        == sum_to(edge, at => unlike_from(crystal, plane, line, at))
    } by {
      prove every at in 0..edge {
        unlike_at(here, next, line, at, sample) == unlike_from(crystal, plane, line, at)
      } by {
        site_has_its_bonds(lattice, edge, sample, plane, line, at)
      }

      cube.same_sums(
        edge,
        at => unlike_at(here, next, line, at, sample),
        at => unlike_from(crystal, plane, line, at),
      )
    }

    cube.same_sums(
      edge,
      line => unlike_in_line(here, next, line, sample),
      line => sum_to(edge, at => unlike_from(crystal, plane, line, at)),
    )
  }

  cube.same_sums(
    edge,
    plane => unlike_count(lattice, edge, plane, sample),
    plane => sum_to(edge, line => sum_to(edge, at => unlike_from(crystal, plane, line, at))),
  )
}
