// The order in which a sweep visits the planes.
//
// Working on a plane reads the one before it and the two after. So the planes are divided into
// slabs, and a sweep visits the insides of the slabs, and then the seams between them. That lets
// cores work side by side (waves.stet). The slabs depend only on the edge, so the results don't
// depend on the number of cores.
part proofs/slabs

import ./cube { wrapped }
import ./physics { Edge }

// A seam reads three planes on each side, so this has to be at least 6.
const min_thickness = 8

pub fn count(edge: Edge) -> Int { max(edge / min_thickness, 1) }

// Slabs from `count(edge)` on are on later laps of the lattice.
pub fn start(edge: Edge, slab: Int) -> Int {
  claim if slab >= 0 { result == bound(edge, slab) }

  slab * edge / count(edge)
}

// The order that decides the results, and that the plain version follows.
pub fn plane_order(edge: Edge) -> List<Int> {
  claim result.size == edge, every turn in 0..edge { result[turn] == plane_at(edge, turn) }

  // A sweep visits each plane once.
  claim every plane in 0..edge { result[turn_of(edge, plane)] == plane }

  var order = List<Int>()
  for slab in 0..count(edge) {
    invariant order.size == bound(edge, slab) - 3 * slab

    for plane in start(edge, slab) + 1..start(edge, slab + 1) - 2 {
      invariant every turn in 0..order.size { order[turn] == plane_at(edge, turn) }

      proof turn_in_slab(edge, slab, plane)
      order.push(plane)
    }
  }

  // The last seam ends with the plane numbered `edge`, which is plane 0.
  for slab in 0..count(edge) {
    invariant order.size == edge - 3 * (count(edge) - slab)
    invariant every turn in 0..order.size { order[turn] == plane_at(edge, turn) }

    end = start(edge, slab + 1)
    proof {
      slab_is_thick(edge, slab)
      turn_in_slab(edge, slab, end - 2)
      turn_in_slab(edge, slab, end - 1)
      turn_in_slab(edge, slab, end)
    }

    order.extend([end - 2, end - 1, end % edge])
  }

  prove every plane in 0..edge { order[turn_of(edge, plane)] == plane } by {
    turns_are_planes(edge, plane)
  }

  order
}

// Slab i's turn covers the planes after `bound(edge, i)`, up to and including the next bound.
pub spec fn bound(edge: Edge, slab: Int) -> Int {
  opaque

  claim if slab == 0 { result == 0 }
  claim if slab == count(edge) { result == edge }

  (slab * edge).floor_div(count(edge))
}

pub spec fn slab_of(edge: Edge, plane: Int) -> Int {
  opaque

  claim bound(edge, result) < plane <= bound(edge, result + 1)

  (plane * count(edge) - 1).floor_div(edge)
}

// How many of a sweep's visits come before the one to this plane.
pub spec fn turn_of(edge: Edge, plane: Int) -> Int {
  opaque

  claim if 0 <= plane < edge { 0 <= result < edge }

  number = if plane == 0 { Int(edge) } else { plane }
  slab = slab_of(edge, number)
  to_end = bound(edge, slab + 1) - number
  proof {
    if 0 <= plane < edge { first_lap(edge, number) }
  }

  if to_end >= 3 { number - 1 - 3 * slab } else { edge - 3 * (count(edge) - slab) + 2 - to_end }
}

pub spec fn plane_at(edge: Edge, turn: Int) -> Int {
  opaque

  claim 0 <= result < edge
  claim if any plane in 0..edge { turn_of(edge, plane) == turn } { turn_of(edge, result) == turn }

  range_list(0, edge).find_where(plane => turn_of(edge, plane) == turn) else 0
}

// A wave takes the planes in order, and starts a new sweep at each slab. So of two planes that are
// near each other, it visits them as `plane_order` does.
pub proof fn waves_keep_the_order(edge: Edge, plane: Int, near: Int) {
  require edge >= min_thickness, (near - plane).abs() <= 2
  claim slab_of(edge, near) + Int(near < plane)
    == slab_of(edge, plane)
      + Int(turn_of(edge, wrapped(near, edge)) < turn_of(edge, wrapped(plane, edge)))

  if near > plane { order_of_neighbors(edge, plane, near) }
  if near < plane { order_of_neighbors(edge, near, plane) }
}
