// What the simulation means, in words that only claims use. The plain version and the fast one are
// each proved to do what this says.
part proofs/model

import ./cube { Point, total }
import ./physics { Axis, Chances, Edge, even_chance }
import ./plain { Crystal }

pub spec fn is_b(crystal: Crystal, site: Point) -> Bool {
  opaque
  crystal.is_b[index(site, crystal.edge)]
}

pub spec fn index(site: Point, edge: Edge) -> Int {
  opaque

  claim 0 <= result < edge * edge * edge

  at = site.inside(edge)
  (at.z * edge + at.y) * edge + at.x
}

pub spec fn b_count(crystal: Crystal) -> Int {
  opaque
  total(crystal.edge, site => Int(is_b(crystal, site)))
}

// The number of bonds that join unlike atoms.
pub spec fn energy(crystal: Crystal) -> Int {
  opaque
  unlike_along(crystal, :x) + unlike_along(crystal, :y) + unlike_along(crystal, :z)
}

pub spec fn unlike_along(crystal: Crystal, axis: Axis) -> Int {
  opaque
  total(crystal.edge, site => unlike(crystal, site, site.along(axis, 1)))
}

pub spec fn unlike(crystal: Crystal, site: Point, other: Point) -> Int {
  Int(is_b(crystal, site) != is_b(crystal, other))
}

// Puts the other ingredient on a site.
pub spec fn flipped(crystal: Crystal, site: Point) -> Crystal {
  opaque

  claim result.edge == crystal.edge

  Crystal {
    ..crystal,
    is_b: crystal.is_b.with_item_at(index(site, crystal.edge), not is_b(crystal, site)),
  }
}

// Whether a swap that adds 2 * steps unlike bonds goes ahead, given its random number.
pub spec fn is_accepted(chances: Chances, steps: Int, number: u32) -> Bool {
  if 1 <= steps <= 5 { return number < chances.uphill[steps - 1] }
  if -5 <= steps <= -1 { return number >= chances.uphill[-steps - 1] }
  steps == 0 and number < even_chance
}

// Offers a swap between a site and the next one along the axis. It's judged by what it would do to
// the energy of the whole crystal.
pub spec fn offered(
  crystal: Crystal,
  site: Point,
  axis: Axis,
  chances: Chances,
  number: u32,
) -> Crystal {
  opaque

  claim result.edge == crystal.edge

  other = site.along(axis, 1)
  if is_b(crystal, site) == is_b(crystal, other) { return crystal }
  swapped = flipped(flipped(crystal, site), other)
  if is_accepted(chances, (energy(swapped) - energy(crystal)) / 2, number) {
    swapped
  } else {
    crystal
  }
}

// The first two rules of SPEC.md: no atom is gained or lost, and with no chance of going uphill, as
// at zero temperature, the energy doesn't rise.
pub spec fn keeps_the_rules(before: Crystal, after: Crystal, chances: Chances) -> Bool {
  b_count(after) == b_count(before)
    and (chances.uphill != [0; 5] or energy(after) <= energy(before))
}

pub proof fn an_offer_keeps_the_rules(
  crystal: Crystal,
  site: Point,
  axis: Axis,
  chances: Chances,
  number: u32,
) {
  claim keeps_the_rules(crystal, offered(crystal, site, axis, chances, number), chances)

  if is_b(crystal, site) != is_b(crystal, site.along(axis, 1)) {
    swap_is_local(crystal, site, axis)
  }
}
