// The model of a whole run: which offers one sample gets, in what order, and with which numbers.
// Only claims use this module.
part proofs/course

import ./choices { Choices, Position, drawn, skipped }
import ./cube { Point, wrapped }
import ./model { is_b, keeps_the_rules }
import ./physics { Axis, Chances, Edge }
import ./plain { Crystal }
import ./slabs

pub spec data Course { chances: Chances, sample: Int }

// Lines run along the cube's long diagonal.
pub spec fn site_at(plane: Int, line: Int, at: Int) -> Point {
  Point { x: plane + at, y: line + at, z: at }
}

// A line's bonds along z point down, so each starts below the line's site.
pub spec fn bond_start(plane: Int, line: Int, at: Int, axis: Axis) -> Point {
  site_at(plane, line, at).plus(0, 0, if axis is :z { -1 } else { 0 })
}

// The crystal after a line's first `count` offers along one axis, made one at a time.
pub spec fn Course.after_offers(
  self,
  crystal: Crystal,
  first: Position,
  plane: Int,
  line: Int,
  axis: Axis,
  count: Int,
) -> Crystal {
  claim result.edge == crystal.edge, keeps_the_rules(crystal, result, @chances)

  if count <= 0 { return crystal }
  before = @after_offers(crystal, first, plane, line, axis, count - 1)
  site = bond_start(plane, line, count - 1, axis)
  number = drawn(skipped(first, count - 1), @sample)
  proof model.an_offer_keeps_the_rules(before, site, axis, @chances, number)
  model.offered(before, site, axis, @chances, number)
}

// After all of one line's offers: along x, then y, then z.
pub spec fn Course.after_line(
  self,
  crystal: Crystal,
  first: Position,
  plane: Int,
  line: Int,
) -> Crystal {
  opaque

  claim result.edge == crystal.edge, keeps_the_rules(crystal, result, @chances)

  edge = crystal.edge
  after_x = @after_offers(crystal, first, plane, line, :x, edge)
  after_y = @after_offers(after_x, skipped(first, edge), plane, line, :y, edge)
  @after_offers(after_y, skipped(first, 2 * edge), plane, line, :z, edge)
}

// After a plane's first `count` lines. A *visit* does them all.
pub spec fn Course.after_lines(
  self,
  crystal: Crystal,
  first: Position,
  plane: Int,
  count: Int,
) -> Crystal {
  claim result.edge == crystal.edge, keeps_the_rules(crystal, result, @chances)

  if count <= 0 { return crystal }
  before = @after_lines(crystal, first, plane, count - 1)
  @after_line(before, skipped(first, 3 * crystal.edge * (count - 1)), plane, count - 1)
}

pub spec fn Course.after_visit(
  self,
  crystal: Crystal,
  source: Choices,
  sweep: Int,
  plane: Int,
) -> Crystal {
  opaque

  claim result.edge == crystal.edge, keeps_the_rules(crystal, result, @chances)

  @after_lines(crystal, source.for_plane(sweep, plane), plane, crystal.edge)
}

// After a sweep's first `count` visits.
pub spec fn Course.after_visits(
  self,
  crystal: Crystal,
  source: Choices,
  sweep: Int,
  count: Int,
) -> Crystal {
  claim result.edge == crystal.edge, keeps_the_rules(crystal, result, @chances)

  if count <= 0 { return crystal }
  before = @after_visits(crystal, source, sweep, count - 1)
  @after_visit(before, source, sweep, slabs.plane_at(crystal.edge, count - 1))
}

// After `count` sweeps, of which the first is numbered `first`.
pub spec fn Course.after_sweeps(
  self,
  crystal: Crystal,
  source: Choices,
  first: Int,
  count: Int,
) -> Crystal {
  claim result.edge == crystal.edge, keeps_the_rules(crystal, result, @chances)

  if count <= 0 { return crystal }
  before = @after_sweeps(crystal, source, first, count - 1)
  @after_visits(before, source, first + count - 1, crystal.edge)
}
