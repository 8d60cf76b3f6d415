// The order in which a sweep visits the planes.
//
// Working on a plane reads the one before it and the two after. So the planes are divided into
// slabs, and a sweep visits the insides of the slabs, and then the seams between them. That lets
// cores work side by side (waves.stet). The slabs depend only on the edge, so the results don't
// depend on the number of cores.
import ./physics { Edge }

// A seam reads three planes on each side, so this has to be at least 6.
const min_thickness = 8

pub fn count(edge: Edge) -> Int { max(edge / min_thickness, 1) }

// Slabs from `count(edge)` on are on later laps of the lattice.
pub fn start(edge: Edge, slab: Int) -> Int { slab * edge / count(edge) }

// Slab i has the planes from `bounds[i]` up to `bounds[i + 1]`.
fn bounds(edge: Edge) -> List<Int> { List.filled_by(count(edge) + 1, i => start(edge, i)) }

fn inside(first: Int, end: Int) -> List<Int> { List.filled_by(end - first - 3, i => first + 1 + i) }

// The last seam ends with the plane numbered `edge`, which is plane 0.
fn seam(end: Int) -> [Int; 3] { [end - 2, end - 1, end] }

// The order that decides the results, and that the plain version follows.
pub fn plane_order(edge: Edge) -> List<Int> {
  starts = bounds(edge)
  var order = List<Int>()
  for i in 1..starts.size { order.append(inside(starts[i - 1], starts[i])) }
  for end in starts[1..] { order.extend(seam(end).map(plane => plane % edge)) }
  order
}
