// Gives the plain version the random choices that one sample of the lattice gets.
import ./choices { Choices, Position }
import ./course { Course }
import ./model
import ./physics { Axis, Chances, Sample }
import ./plain { Crystal, Site }
import ./slabs

// Offers a swap across every bond, in the lattice's order and with that sample's numbers.
pub fn sweep(edit crystal: Crystal, chances: Chances, source: Choices, sweep: Int, sample: Sample) {
  spec plan = Course { chances, sample }
  require source.edge == crystal.edge
  claim crystal == plan.after_visits(old crystal, source, sweep, (old crystal).edge)

  for plane in slabs.plane_order(crystal.edge) {
    visit(edit crystal, chances, source, sweep, sample, plane)
  }
}

fn visit(
  edit crystal: Crystal,
  chances: Chances,
  source: Choices,
  sweep: Int,
  sample: Sample,
  plane: Int,
) {
  spec plan = Course { chances, sample }
  proved require source.edge == crystal.edge, 0 <= plane < crystal.edge
  claim crystal == plan.after_visit(old crystal, source, sweep, plane)

  spec first = source.for_plane(sweep, plane)
  edge = crystal.edge
  for line in 0..edge {
    invariant crystal == plan.after_lines(old crystal, first, plane, line)

    spec before = crystal
    proof choices.skips_add(first, 3 * edge * line, edge)
    offer_line(
      edit crystal,
      chances,
      source.for_line(sweep, plane, line, :x),
      sample,
      plane,
      line,
      :x,
    )
    offer_line(
      edit crystal,
      chances,
      source.for_line(sweep, plane, line, :y),
      sample,
      plane,
      line,
      :y,
    )
    offer_line(
      edit crystal,
      chances,
      source.for_line(sweep, plane, line, :z),
      sample,
      plane,
      line,
      :z,
    )
    prove crystal == plan.after_line(before, choices.skipped(first, 3 * edge * line), plane, line)
  }
}

fn offer_line(
  edit crystal: Crystal,
  chances: Chances,
  first: Position,
  sample: Sample,
  plane: Int,
  line: Int,
  axis: Axis,
) {
  spec plan = Course { chances, sample }
  proved require 0 <= plane < crystal.edge, 0 <= line < crystal.edge
  claim crystal == plan.after_offers(old crystal, first, plane, line, axis, (old crystal).edge)

  edge = crystal.edge
  for at in 0..edge {
    invariant crystal == plan.after_offers(old crystal, first, plane, line, axis, at)

    // The lattice's bonds along z point down, and the plain version's point up.
    z = if axis is :z { (at + edge - 1) % edge } else { at }
    site = Site { x: (plane + at) % edge, y: (line + at) % edge, z }
    spec number = choices.drawn(choices.skipped(first, at), sample)
    proof model.same_offer(
      crystal,
      site.point(),
      course.bond_start(plane, line, at, axis),
      axis,
      chances,
      number,
    )
    if crystal.is_unlike(site, axis) {
      crystal.judge_swap(
        site,
        axis,
        chances,
        choices.number(choices.skip_offers(first, at), sample),
      )
    }
  }
}
