// Sums up how well each sample would work as a film.
import ./experiment { Setup }
import ./film { Film }
import ./grid
import ./physics { sample_count }
import ./widths { Width }

// The live shares are of that ingredient's atoms, and the usable share is of all atoms.
pub data Score {
  width: Width,
  has_a_path: Bool,
  has_b_path: Bool,
  a_live: F64,
  b_live: F64,
  usable: F64,
}

// Returns the scores in order of sample.
pub fn measure(take film: Film, setup: Setup, reach: Int) -> List<Score> {
  edge = setup.edge
  width = widths.measure(film.atoms, setup)
  (a_paths, b_paths) = film.paths()
  a_live = grid.count(edge, (x, y, z) => film.live.at(x, y, z) & ~film.atoms.at(x, y, z))
  b_live = grid.count(edge, (x, y, z) => film.live.at(x, y, z) & film.atoms.at(x, y, z))
  usable_atoms = film.into_usable(reach)
  usable = grid.count(edge, (x, y, z) => usable_atoms.at(x, y, z))

  List.filled_by(sample_count, sample => Score {
    width: width[sample],
    has_a_path: (a_paths >> sample) & 1 == 1,
    has_b_path: (b_paths >> sample) & 1 == 1,
    a_live: F64(a_live[sample]) / F64(setup.site_count() - setup.b_count),
    b_live: F64(b_live[sample]) / F64(setup.b_count),
    usable: F64(usable[sample]) / F64(setup.site_count()),
  })
}
