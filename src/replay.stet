// Gives the plain version the random choices that one sample of the lattice gets.
import ./choices { Choices }
import ./physics { Axis, Chances, Sample }
import ./plain { Crystal, Site }
import ./slabs

// Offers a swap across every bond, in the lattice's order and with that sample's numbers.
pub fn sweep(edit crystal: Crystal, chances: Chances, source: Choices, sweep: Int, sample: Sample) {
  edge = crystal.edge
  for plane in slabs.plane_order(edge) {
    for line in 0..edge {
      for axis in Axis.all {
        first = source.for_line(sweep, plane, line, axis)
        for at in 0..edge {
          // The lattice's bonds along z point down, and the plain version's point up.
          z = if axis is :z { (at + edge - 1) % edge } else { at }
          site = Site { x: (plane + at) % edge, y: (line + at) % edge, z }
          crystal.offer_swap(
            site,
            axis,
            chances,
            () => choices.number(choices.skip_offers(first, at), sample),
          )
        }
      }
    }
  }
}
