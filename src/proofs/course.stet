// Why a line's swaps can all be decided at once.
part of course

// The plane and the line that a site is on.
pub spec fn plane_of(site: Point, edge: Edge) -> Int { wrapped(site.x - site.z, edge) }
pub spec fn line_of(site: Point, edge: Edge) -> Int { wrapped(site.y - site.z, edge) }

pub proof fn same_place(a: Point, b: Point, edge: Edge) {
  claim (a.inside(edge) == b.inside(edge))
    == (plane_of(a, edge) == plane_of(b, edge)
      and line_of(a, edge) == line_of(b, edge)
      and wrapped(a.z, edge) == wrapped(b.z, edge))

  cube.wrapped_sum(a.x - a.z, a.z, edge)
  cube.wrapped_sum(a.y - a.z, a.z, edge)
  cube.wrapped_sum(b.x - b.z, b.z, edge)
  cube.wrapped_sum(b.y - b.z, b.z, edge)
}

// A line of bonds, and the crystal before any of them is offered.
pub spec data Bonds {
  plan: Course,
  crystal: Crystal,
  first: Position,
  plane: Int,
  line: Int,
  axis: Axis,
}

pub spec fn Bonds.after(self, count: Int) -> Crystal {
  @plan.after_offers(@crystal, @first, @plane, @line, @axis, count)
}

// Whether a bond's swap goes ahead, if it's judged on this crystal.
pub spec fn Bonds.moves(self, crystal: Crystal, at: Int) -> Bool {
  opaque
  number = drawn(skipped(@first, at), @plan.sample)
  model.moves(crystal, bond_start(@plane, @line, at, @axis), @axis, @plan.chances, number)
}

// Which of the bonds has an end at this site, if any does.
pub spec fn Bonds.bond_at(self, site: Point) -> Int? {
  edge = @crystal.edge
  place = (plane_of(site, edge), line_of(site, edge))
  if place == (wrapped(@plane, edge), wrapped(@line, edge)) { return wrapped(site.z, edge) }
  if place
      != (
        wrapped(@plane + Int(@axis is not :y), edge),
        wrapped(@line + Int(@axis is not :x), edge),
      ) {
    return none
  }

  wrapped(site.z + Int(@axis is :z), edge)
}

pub spec fn Bonds.is_flipped(self, site: Point, count: Int) -> Bool {
  @bond_at(site) is some(at) and at < count and @moves(@crystal, at)
}

// Making the offers one at a time is the same as judging them all on the crystal as it was.
pub proof fn Bonds.act_alone(self, count: Int) {
  require 0 <= count <= @crystal.edge
  claim every site: Point {
    is_b(@after(count), site) == (is_b(@crystal, site) != @is_flipped(site, count))
  }

  if count > 0 {
    @act_alone(count - 1)
    @judged_alike(@after(count - 1), count - 1)
    prove every site: Point {
      is_b(@after(count), site) == (is_b(@crystal, site) != @is_flipped(site, count))
    } by {
      @one_offer(count - 1, site)
    }
  }
}

proof fn Bonds.one_offer(self, at: Int, site: Point) {
  require 0 <= at < @crystal.edge
  claim is_b(@after(at + 1), site)
    == (is_b(@after(at), site) != (@bond_at(site) == some(at) and @moves(@after(at), at)))

  start = bond_start(@plane, @line, at, @axis)
  before = @after(at)
  number = drawn(skipped(@first, at), @plan.sample)
  model.offer_is_local(before, start, @axis, @plan.chances, number)
  model.flip_is_local(before, start, site)
  model.flip_is_local(model.flipped(before, start), start.along(@axis, 1), site)
  @has_two_ends(at, site)
}

proof fn Bonds.has_two_ends(self, at: Int, site: Point) {
  spec edge = @crystal.edge
  spec start = bond_start(@plane, @line, at, @axis)

  require 0 <= at < edge

  claim (@bond_at(site) == some(at))
    == ((site.inside(edge) == start.inside(edge))
      != (site.inside(edge) == start.along(@axis, 1).inside(edge)))

  same_place(site, start, edge)
  same_place(site, start.along(@axis, 1), edge)
  cube.add_to_both(site.z, at - 1, 1, edge)
  cube.stays_apart(@plane, edge)
  cube.stays_apart(@line, edge)
}

// No site that decides a bond's swap is an end of another bond in the line.
proof fn Bonds.judged_alike(self, other: Crystal, at: Int) {
  require 0 <= at < @crystal.edge
  require every site: Point {
    if (@bond_at(site) else at) == at { is_b(other, site) == is_b(@crystal, site) }
  }

  claim @moves(other, at) == @moves(@crystal, at)

  start = bond_start(@plane, @line, at, @axis)
  @end_is_alone(other, at, start)
  @end_is_alone(other, at, start.along(@axis, 1))
}

proof fn Bonds.end_is_alone(self, other: Crystal, at: Int, end: Point) {
  spec start = bond_start(@plane, @line, at, @axis)

  require 0 <= at < @crystal.edge, end == start or end == start.along(@axis, 1)
  require every site: Point {
    if (@bond_at(site) else at) == at { is_b(other, site) == is_b(@crystal, site) }
  }

  claim is_b(other, end) == is_b(@crystal, end)
  claim model.unlike_neighbors(other, end) == model.unlike_neighbors(@crystal, end)

  @is_no_other_end(at, end, 0, 0, 0)
  @is_no_other_end(at, end, 1, 0, 0)
  @is_no_other_end(at, end, -1, 0, 0)
  @is_no_other_end(at, end, 0, 1, 0)
  @is_no_other_end(at, end, 0, -1, 0)
  @is_no_other_end(at, end, 0, 0, 1)
  @is_no_other_end(at, end, 0, 0, -1)
}

proof fn Bonds.is_no_other_end(self, at: Int, end: Point, x: Int, y: Int, z: Int) {
  spec start = bond_start(@plane, @line, at, @axis)

  require 0 <= at < @crystal.edge, end == start or end == start.along(@axis, 1)
  require x.abs() + y.abs() + z.abs() <= 1

  claim (@bond_at(end.plus(x, y, z)) else at) == at

  site = end.plus(x, y, z)
  edge = @crystal.edge
  cube.are_apart(site.x - site.z, @plane, edge)
  cube.are_apart(site.x - site.z, @plane + Int(@axis is not :y), edge)
  cube.are_apart(site.y - site.z, @line, edge)
  cube.are_apart(site.y - site.z, @line + Int(@axis is not :x), edge)
}

// Whether the crystals have the same atoms in a plane.
pub spec fn agree_on(a: Crystal, b: Crystal, plane: Int) -> Bool {
  every line in 0..a.edge {
    every at in 0..a.edge {
      is_b(a, site_at(plane, line, at)) == is_b(b, site_at(plane, line, at))
    }
  }
}

pub spec fn is_untouched(plane: Int, visited: Int, edge: Edge) -> Bool {
  wrapped(plane, edge) != wrapped(visited, edge)
    and wrapped(plane, edge) != wrapped(visited + 1, edge)
}

pub proof fn Bonds.stay_near(self, other: Int) {
  require is_untouched(other, @plane, @crystal.edge)
  claim agree_on(@crystal, @after(@crystal.edge), other)

  @act_alone(@crystal.edge)
}

proof fn Course.lines_stay_near(
  self,
  crystal: Crystal,
  first: Position,
  plane: Int,
  count: Int,
  other: Int,
) {
  require is_untouched(other, plane, crystal.edge)
  claim agree_on(crystal, @after_lines(crystal, first, plane, count), other)

  if count > 0 {
    @lines_stay_near(crystal, first, plane, count - 1, other)
    edge = crystal.edge
    start = skipped(first, 3 * edge * (count - 1))
    x = Bonds {
      plan: self,
      crystal: @after_lines(crystal, first, plane, count - 1),
      first: start,
      plane,
      line: count - 1,
      axis: :x,
    }

    y = Bonds { ..x, crystal: x.after(edge), first: skipped(start, edge), axis: :y }
    z = Bonds { ..x, crystal: y.after(edge), first: skipped(start, 2 * edge), axis: :z }
    x.stay_near(other)
    y.stay_near(other)
    z.stay_near(other)
    prove @after_lines(crystal, first, plane, count) == z.after(edge)
  }
}

// A visit only changes its plane and the next.
pub proof fn Course.visit_stays_near(
  self,
  crystal: Crystal,
  source: Choices,
  sweep: Int,
  plane: Int,
  other: Int,
) {
  require is_untouched(other, plane, crystal.edge)
  claim agree_on(crystal, @after_visit(crystal, source, sweep, plane), other)

  @lines_stay_near(crystal, source.for_plane(sweep, plane), plane, crystal.edge, other)
}
