// How wide each sample's domains are: the distance at which its clumping has fallen to a tenth.
import ./experiment { Setup }
import ./grid { Grid }
import ./physics { sample_count }
import ./planes { wrap }

// A capped width is half the size, since the clumping was still above a tenth there.
pub data Width { sites: F64, is_capped: Bool }

pub fn measure(atoms: Grid, setup: Setup) -> List<Width> {
  require atoms.edge == setup.edge

  half = atoms.edge / 2
  var widths = List.filled(sample_count, Width { sites: F64(half), is_capped: true })
  var nearer = [1.0; sample_count]
  for distance in 1..=half {
    for sample, unlike in unlike_pairs(atoms, distance) {
      clumping = setup.clumping(unlike)
      if widths[sample].is_capped and has_faded(setup, unlike) {
        past_nearer = (nearer[sample] - 0.1) / (nearer[sample] - clumping)
        widths[sample] = Width { sites: F64(distance - 1) + past_nearer, is_capped: false }
      }

      nearer[sample] = clumping
    }

    if not widths.any(width => width.is_capped) { break }
  }

  widths
}

// Whether `setup.clumping(unlike)` is 0.1 or less. It can be exactly 0.1, which floats could round
// either way, so this is in whole numbers.
fn has_faded(setup: Setup, unlike: Int) -> Bool {
  sites = i128(setup.site_count())
  10 * i128(unlike) * (sites - 1) >= 54 * i128(setup.b_count) * (sites - setup.b_count)
}

// Each sample's unlike pairs of sites that are `distance` apart along an axis.
fn unlike_pairs(atoms: Grid, distance: Int) -> List<Int> {
  edge = atoms.edge
  along = [(distance, 0, 0), (0, distance, 0), (0, 0, distance)].map(((dx, dy, dz)) => {
    grid.count(edge, (x, y, z) => {
      atoms.at(x, y, z) ^ atoms.at(wrap(x + dx, edge), wrap(y + dy, edge), wrap(z + dz, edge))
    })
  })

  List.filled_by(sample_count, sample => along.sum(counts => counts[sample]))
}
