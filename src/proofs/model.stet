// Why a swap's neighbors are enough to judge it.
part of model

pub spec fn unlike_neighbors(crystal: Crystal, site: Point) -> Int {
  unlike(crystal, site, site.plus(1, 0, 0))
    + unlike(crystal, site, site.plus(-1, 0, 0))
    + unlike(crystal, site, site.plus(0, 1, 0))
    + unlike(crystal, site, site.plus(0, -1, 0))
    + unlike(crystal, site, site.plus(0, 0, 1))
    + unlike(crystal, site, site.plus(0, 0, -1))
}

// How many steps a swap of unlike atoms goes up. Their own bond is counted twice, and stays unlike.
pub spec fn steps_up(crystal: Crystal, site: Point, axis: Axis) -> Int {
  opaque
  7 - unlike_neighbors(crystal, site) - unlike_neighbors(crystal, site.along(axis, 1))
}

pub spec fn moves(
  crystal: Crystal,
  site: Point,
  axis: Axis,
  chances: Chances,
  number: u32,
) -> Bool {
  is_b(crystal, site) != is_b(crystal, site.along(axis, 1))
    and is_accepted(chances, steps_up(crystal, site, axis), number)
}

pub proof fn offer_is_local(
  crystal: Crystal,
  site: Point,
  axis: Axis,
  chances: Chances,
  number: u32,
) {
  claim offered(crystal, site, axis, chances, number)
    == if moves(crystal, site, axis, chances, number) {
      flipped(flipped(crystal, site), site.along(axis, 1))
    } else {
      crystal
    }

  if is_b(crystal, site) != is_b(crystal, site.along(axis, 1)) {
    swap_is_local(crystal, site, axis)
  }
}

pub proof fn one_index_each(a: Point, b: Point, edge: Edge) {
  claim (index(a, edge) == index(b, edge)) == (a.inside(edge) == b.inside(edge))
}

pub proof fn same_site(crystal: Crystal, a: Point, b: Point) {
  require a.inside(crystal.edge) == b.inside(crystal.edge)
  claim is_b(crystal, a) == is_b(crystal, b)
}

pub proof fn flip_is_local(crystal: Crystal, site: Point, other: Point) {
  claim is_b(flipped(crystal, site), other)
    == (is_b(crystal, other) != (other.inside(crystal.edge) == site.inside(crystal.edge)))

  one_index_each(site, other, crystal.edge)
}

proof fn flip_changes_count(crystal: Crystal, site: Point) {
  spec more = if is_b(crystal, site) { -1 } else { 1 }
  claim b_count(flipped(crystal, site)) == b_count(crystal) + more

  after = flipped(crystal, site)
  edge = crystal.edge
  prove every point: Point {
    if point == point.inside(edge) {
      Int(is_b(after, point))
        == Int(is_b(crystal, point)) + if point == site.inside(edge) { more } else { 0 }
    }
  } by {
    flip_is_local(crystal, site, point)
  }

  cube.one_site_differs(
    edge,
    point => Int(is_b(crystal, point)),
    point => Int(is_b(after, point)),
    site,
    more,
  )
}

// A flip turns over the two bonds that it has along each axis.
proof fn flip_changes_bonds(crystal: Crystal, site: Point, axis: Axis) {
  spec ahead = 1 - 2 * unlike(crystal, site, site.along(axis, 1))
  spec behind = 1 - 2 * unlike(crystal, site, site.along(axis, -1))
  claim unlike_along(flipped(crystal, site), axis) == unlike_along(crystal, axis) + ahead + behind

  after = flipped(crystal, site)
  edge = crystal.edge
  prove every point: Point {
    if point == point.inside(edge) {
      unlike(after, point, point.along(axis, 1))
        == unlike(crystal, point, point.along(axis, 1))
          + (if point == site.inside(edge) { ahead } else { 0 })
          + (if point == site.along(axis, -1).inside(edge) { behind } else { 0 })
    }
  } by {
    flip_changes_bond(crystal, site, axis, point)
  }

  cube.one_site_differs(
    edge,
    point => unlike(crystal, point, point.along(axis, 1)),
    point => unlike(crystal, point, point.along(axis, 1))
      + if point == site.inside(edge) { ahead } else { 0 },
    site,
    ahead,
  )
  cube.one_site_differs(
    edge,
    point => unlike(crystal, point, point.along(axis, 1))
      + if point == site.inside(edge) { ahead } else { 0 },
    point => unlike(after, point, point.along(axis, 1)),
    site.along(axis, -1),
    behind,
  )
}

proof fn flip_changes_bond(crystal: Crystal, site: Point, axis: Axis, point: Point) {
  spec edge = crystal.edge
  spec (back, next) = (site.along(axis, -1), point.along(axis, 1))
  claim unlike(flipped(crystal, site), point, next)
    == unlike(crystal, point, next)
      + (if point.inside(edge) == site.inside(edge) {
        1 - 2 * unlike(crystal, site, site.along(axis, 1))
      } else {
        0
      })
      + (if point.inside(edge) == back.inside(edge) {
        1 - 2 * unlike(crystal, site, back)
      } else {
        0
      })

  flip_is_local(crystal, site, point)
  flip_is_local(crystal, site, next)
  step_both(point, site, axis, edge)
  step_both(point, back, axis, edge)
  step_moves(point, axis, edge)
  if point.inside(edge) == site.inside(edge) { same_site(crystal, point, site) }
}

proof fn step_both(a: Point, b: Point, axis: Axis, edge: Edge) {
  claim (a.along(axis, 1).inside(edge) == b.along(axis, 1).inside(edge))
    == (a.inside(edge) == b.inside(edge))

  cube.move_both(a, b, Int(axis is :x), Int(axis is :y), Int(axis is :z), edge)
}

proof fn step_moves(site: Point, axis: Axis, edge: Edge) {
  claim site.along(axis, 1).inside(edge) != site.inside(edge)

  cube.stays_apart(site.y, edge)
  cube.stays_apart(site.z, edge)
}

proof fn flip_changes_energy(crystal: Crystal, site: Point) {
  claim energy(flipped(crystal, site)) == energy(crystal) + 6 - 2 * unlike_neighbors(crystal, site)

  flip_changes_bonds(crystal, site, :x)
  flip_changes_bonds(crystal, site, :y)
  flip_changes_bonds(crystal, site, :z)
}

proof fn swap_is_local(crystal: Crystal, site: Point, axis: Axis) {
  spec other = site.along(axis, 1)
  spec swapped = flipped(flipped(crystal, site), other)

  require is_b(crystal, site) != is_b(crystal, other)

  claim b_count(swapped) == b_count(crystal)
  claim energy(swapped) == energy(crystal) + 2 * steps_up(crystal, site, axis)

  half = flipped(crystal, site)
  flip_is_local(crystal, site, other)
  step_moves(site, axis, crystal.edge)
  flip_changes_count(crystal, site)
  flip_changes_energy(half, other)
  prove unlike_neighbors(half, other) == unlike_neighbors(crystal, other) - 1 by {
    cube.stays_apart(site.x, crystal.edge)
    cube.stays_apart(site.y, crystal.edge)
    cube.stays_apart(site.z, crystal.edge)
    flip_is_local(crystal, site, other.plus(1, 0, 0))
    flip_is_local(crystal, site, other.plus(-1, 0, 0))
    flip_is_local(crystal, site, other.plus(0, 1, 0))
    flip_is_local(crystal, site, other.plus(0, -1, 0))
    flip_is_local(crystal, site, other.plus(0, 0, 1))
    flip_is_local(crystal, site, other.plus(0, 0, -1))
  }
}

pub proof fn same_flip(crystal: Crystal, a: Point, b: Point) {
  require a.inside(crystal.edge) == b.inside(crystal.edge)
  claim flipped(crystal, a) == flipped(crystal, b)
}

pub proof fn same_neighbors(crystal: Crystal, a: Point, b: Point) {
  require a.inside(crystal.edge) == b.inside(crystal.edge)
  claim unlike_neighbors(crystal, a) == unlike_neighbors(crystal, b)

  same_site(crystal, a, b)
  same_neighbor(crystal, a, b, 1, 0, 0)
  same_neighbor(crystal, a, b, -1, 0, 0)
  same_neighbor(crystal, a, b, 0, 1, 0)
  same_neighbor(crystal, a, b, 0, -1, 0)
  same_neighbor(crystal, a, b, 0, 0, 1)
  same_neighbor(crystal, a, b, 0, 0, -1)
}

pub proof fn same_neighbor(crystal: Crystal, a: Point, b: Point, x: Int, y: Int, z: Int) {
  require a.inside(crystal.edge) == b.inside(crystal.edge)
  claim is_b(crystal, a.plus(x, y, z)) == is_b(crystal, b.plus(x, y, z))

  cube.move_both(a, b, x, y, z, crystal.edge)
}

pub proof fn same_offer(
  crystal: Crystal,
  a: Point,
  b: Point,
  axis: Axis,
  chances: Chances,
  number: u32,
) {
  require a.inside(crystal.edge) == b.inside(crystal.edge)
  claim offered(crystal, a, axis, chances, number) == offered(crystal, b, axis, chances, number)

  step_both(a, b, axis, crystal.edge)
  same_site(crystal, a, b)
  same_site(crystal, a.along(axis, 1), b.along(axis, 1))
  same_flip(crystal, a, b)
}

// A site's bonds along x, along y and down z.
pub spec fn unlike_from(crystal: Crystal, site: Point) -> Int {
  unlike(crystal, site, site.along(:x, 1))
    + unlike(crystal, site, site.along(:y, 1))
    + unlike(crystal, site, site.along(:z, -1))
}

pub proof fn energy_by_sites(crystal: Crystal) {
  spec edge = crystal.edge
  claim energy(crystal) == total(edge, site => unlike_from(crystal, site))

  cube.added_totals(
    edge,
    site => unlike(crystal, site, site.along(:x, 1)),
    site => unlike(crystal, site, site.along(:y, 1)),
    site => unlike(crystal, site, site.along(:x, 1)) + unlike(crystal, site, site.along(:y, 1)),
  )
  cube.added_totals(
    edge,
    site => unlike(crystal, site, site.along(:x, 1)) + unlike(crystal, site, site.along(:y, 1)),
    site => unlike(crystal, site, site.along(:z, -1)),
    site => unlike_from(crystal, site),
  )
  axis_is_known(crystal, :x, site => unlike(crystal, site, site.along(:x, 1)))
  axis_is_known(crystal, :y, site => unlike(crystal, site, site.along(:y, 1)))
  down_is_up(crystal)
}

proof fn axis_is_known(crystal: Crystal, axis: Axis, term: fn(Point) -> Int) {
  require every site: Point { term(site) == unlike(crystal, site, site.along(axis, 1)) }
  claim total(crystal.edge, term) == unlike_along(crystal, axis)

  cube.one_site_differs(
    crystal.edge,
    site => unlike(crystal, site, site.along(axis, 1)),
    term,
    Point { x: 0, y: 0, z: 0 },
    0,
  )
}

proof fn down_is_up(crystal: Crystal) {
  spec edge = crystal.edge
  claim total(edge, site => unlike(crystal, site, site.along(:z, -1))) == unlike_along(crystal, :z)

  cube.total_by_planes(
    edge,
    site => unlike(crystal, site, site.along(:z, -1)),
    (plane, line, at) => unlike_below(crystal, plane, line, at),
    0,
  )
  cube.total_by_planes(
    edge,
    site => unlike(crystal, site, site.along(:z, 1)),
    (plane, line, at) => unlike_below(crystal, plane, line, at),
    -1,
  )
}

spec fn unlike_below(crystal: Crystal, plane: Int, line: Int, at: Int) -> Int {
  site = Point { x: plane + at, y: line + at, z: at }.inside(crystal.edge)
  unlike(crystal, site, site.along(:z, -1))
}
