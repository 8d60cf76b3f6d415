// Facts about the slabs' bounds.
part of slabs

pub proof fn slab_is_thick(edge: Edge, slab: Int) {
  claim bound(edge, slab + 1) >= bound(edge, slab) + min(edge, min_thickness)
}

pub proof fn bounds_rise(edge: Edge, low: Int, high: Int) {
  require low <= high
  decreases high - low
  claim bound(edge, high) >= bound(edge, low) + 3 * (high - low)

  if low < high { bounds_rise(edge, low, high - 1) }
}

pub proof fn only_slab(edge: Edge, slab: Int, plane: Int) {
  require bound(edge, slab) < plane <= bound(edge, slab + 1)
  claim slab_of(edge, plane) == slab

  found = slab_of(edge, plane)
  if found > slab { bounds_rise(edge, slab + 1, found) }
}

proof fn first_lap(edge: Edge, plane: Int) {
  spec slab = slab_of(edge, plane)

  require 1 <= plane <= edge

  claim 0 <= slab < count(edge), bound(edge, slab) >= 3 * slab
  claim bound(edge, slab + 1) <= edge - 3 * (count(edge) - slab - 1)
  claim bound(edge, slab + 1) >= bound(edge, slab) + 3

  slab_is_thick(edge, slab)
  if slab < 0 { bounds_rise(edge, slab + 1, 0) } else { bounds_rise(edge, 0, slab) }
}

proof fn turns_differ(edge: Edge, a: Int, b: Int) {
  require 0 <= a < edge, 0 <= b < edge, a != b
  claim turn_of(edge, a) != turn_of(edge, b)

  (p, q) = (if a == 0 { Int(edge) } else { a }, if b == 0 { Int(edge) } else { b })
  first_lap(edge, p)
  first_lap(edge, q)
  if slab_of(edge, p) < slab_of(edge, q) {
    bounds_rise(edge, slab_of(edge, p) + 1, slab_of(edge, q))
  }

  if slab_of(edge, q) < slab_of(edge, p) {
    bounds_rise(edge, slab_of(edge, q) + 1, slab_of(edge, p))
  }
}

pub proof fn turns_are_planes(edge: Edge, plane: Int) {
  require 0 <= plane < edge
  claim plane_at(edge, turn_of(edge, plane)) == plane

  found = plane_at(edge, turn_of(edge, plane))
  if found != plane { turns_differ(edge, found, plane) }
}

pub proof fn planes_are_turns(edge: Edge, turn: Int) {
  require 0 <= turn < edge
  claim turn_of(edge, plane_at(edge, turn)) == turn

  planes = range_list(0, edge)
  prove every a in 0..edge {
    every b in 0..edge {
      if a != b { turn_of(edge, a) != turn_of(edge, b) }
    }
  } by {
    turns_differ(edge, a, b)
  }

  prove every plane in planes { planes.has(turn_of(edge, plane)) } by {
    prove planes[turn_of(edge, plane)] == turn_of(edge, plane)
  }

  pigeonhole(planes, plane => turn_of(edge, plane), planes)
  prove planes[turn] == turn
}

proof fn turn_in_slab(edge: Edge, slab: Int, plane: Int) {
  spec to_end = bound(edge, slab + 1) - plane
  spec turn = if to_end >= 3 {
    plane - 1 - 3 * slab
  } else {
    edge - 3 * (count(edge) - slab) + 2 - to_end
  }

  require 0 <= slab < count(edge), bound(edge, slab) < plane <= bound(edge, slab + 1)

  claim 1 <= plane <= edge - to_end
  claim plane_at(edge, turn) == if plane == edge { 0 } else { plane }

  only_slab(edge, slab, plane)
  turns_are_planes(edge, if plane == edge { 0 } else { plane })
}

pub proof fn next_lap(edge: Edge, slab: Int, plane: Int) {
  claim bound(edge, slab + count(edge)) == bound(edge, slab) + edge
  claim slab_of(edge, plane + edge) == slab_of(edge, plane) + count(edge)
}

proof fn later_laps(edge: Edge, slab: Int, laps: Int) {
  claim bound(edge, slab + laps * count(edge)) == bound(edge, slab) + laps * edge
}

// A plane has the same place in its slab on every lap.
proof fn turn_on_any_lap(edge: Edge, plane: Int) {
  spec to_end = bound(edge, slab_of(edge, plane) + 1) - plane
  spec number = if wrapped(plane, edge) == 0 { Int(edge) } else { wrapped(plane, edge) }
  claim bound(edge, slab_of(edge, number) + 1) - number == to_end
  claim number - bound(edge, slab_of(edge, number)) == plane - bound(edge, slab_of(edge, plane))

  laps = (plane - 1).floor_div(edge)
  prove plane == number + laps * edge
  later_laps(edge, slab_of(edge, number), laps)
  later_laps(edge, slab_of(edge, number) + 1, laps)
  only_slab(edge, slab_of(edge, number) + laps * count(edge), plane)
}

proof fn order_of_neighbors(edge: Edge, low: Int, high: Int) {
  spec (first, second) = (turn_of(edge, wrapped(low, edge)), turn_of(edge, wrapped(high, edge)))

  require edge >= min_thickness, low < high <= low + 2

  claim if high <= bound(edge, slab_of(edge, low) + 1) {
    slab_of(edge, high) == slab_of(edge, low) and first < second
  } else {
    slab_of(edge, high) == slab_of(edge, low) + 1 and second < first
  }

  slab = slab_of(edge, low)
  p = if wrapped(low, edge) == 0 { Int(edge) } else { wrapped(low, edge) }
  q = if wrapped(high, edge) == 0 { Int(edge) } else { wrapped(high, edge) }
  turn_on_any_lap(edge, low)
  turn_on_any_lap(edge, high)
  first_lap(edge, p)
  cube.wrapped_sum(low, high - low, edge)
  slab_is_thick(edge, slab + 1)
  if high <= bound(edge, slab + 1) {
    only_slab(edge, slab, high)
    only_slab(edge, slab_of(edge, p), q)
  } else {
    only_slab(edge, slab + 1, high)
  }
}
