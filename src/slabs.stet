// The order in which a sweep visits the planes.
//
// Working on a plane reads the one before it and the two after. So the planes are divided into
// slabs, and cores first work on the insides of different slabs, and then on the seams between
// them. The slabs depend only on the edge, so the results don't depend on the number of cores.
import ./physics { Edge }

// A seam reads three planes on each side, so this has to be at least 6.
const min_thickness = 8

// How far past the end of a slab its seam reads.
pub const seam_reach = 3

// Slab i has the planes from `bounds[i]` up to `bounds[i + 1]`.
pub fn bounds(edge: Edge) -> List<Int> {
  count = max(edge / min_thickness, 1)
  List.filled_by(count + 1, i => i * edge / count)
}

pub fn inside(start: Int, end: Int) -> List<Int> {
  List.filled_by(end - start - 3, i => start + 1 + i)
}

// The last seam ends with the plane numbered `edge`, which is plane 0.
pub fn seam(end: Int) -> [Int; 3] { [end - 2, end - 1, end] }

// The order for a single core, which gives the same results.
pub fn plane_order(edge: Edge) -> List<Int> {
  starts = bounds(edge)
  var order = List<Int>()
  for i in 1..starts.size { order.append(inside(starts[i - 1], starts[i])) }
  for end in starts[1..] { order.extend(seam(end).map(plane => plane % edge)) }
  order
}
