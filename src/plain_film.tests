// README.md's definitions of a film's columns, worked out for one sample an atom at a time. This
// shares nothing with the code that it checks.
import ./plain { Crystal, Site }

pub fn sites(crystal: Crystal) -> List<Site> {
  var all = List<Site>()
  plain.each_site(crystal.edge, site => all.push(site))
  all
}

pub fn live(crystal: Crystal) -> Set<Site> {
  at_electrode = sites(crystal)
    .filter(site => site.z == if crystal.holds_b(site) { crystal.edge - 1 } else { 0 })
  within(crystal, at_electrode, Int.max_value())
}

pub fn usable(crystal: Crystal, reach: Int) -> Set<Site> {
  joined = live(crystal)
  in_junctions = joined.keys().filter(site => {
    steps_from(site, crystal.edge)
      .any(other => joined.has(other) and crystal.holds_b(other) != crystal.holds_b(site))
  })

  within(crystal, in_junctions, reach)
}

pub data PathsAndShares {
  has_a_path: Bool,
  has_b_path: Bool,
  a_live: F64,
  b_live: F64,
  usable: F64,
}

pub fn paths_and_shares(crystal: Crystal, reach: Int) -> PathsAndShares {
  atoms = crystal.is_b.size
  joined = live(crystal).keys()
  live_a = joined.filter(site => not crystal.holds_b(site))
  live_b = joined.filter(site => crystal.holds_b(site))
  PathsAndShares {
    has_a_path: live_a.any(site => site.z == crystal.edge - 1),
    has_b_path: live_b.any(site => site.z == 0),
    a_live: F64(live_a.size) / F64(atoms - crystal.b_count()),
    b_live: F64(live_b.size) / F64(crystal.b_count()),
    usable: F64(usable(crystal, reach).size) / F64(atoms),
  }
}

// Returns the width, and whether it's capped. A clumping is `kept` out of `mixed`, in whole
// numbers.
pub fn width(crystal: Crystal) -> (F64, Bool) {
  edge = crystal.edge
  atoms = crystal.is_b.size
  mixed = 6 * crystal.b_count() * (atoms - crystal.b_count())
  var before = mixed
  for r in 1..=edge / 2 {
    var kept = mixed
    plain.each_site(edge, site => {
      others = [
        Site { ..site, x: (site.x + r) % edge },
        Site { ..site, y: (site.y + r) % edge },
        Site { ..site, z: (site.z + r) % edge },
      ]
      kept -= (atoms - 1) * others.count(other => crystal.holds_b(other) != crystal.holds_b(site))
    })

    if 10 * kept <= mixed {
      short_of_r = F64(mixed - 10 * kept) / F64(10 * (before - kept))
      return (F64(r) - short_of_r, false)
    }

    before = kept
  }

  (F64(edge / 2), true)
}

fn steps_from(site: Site, edge: Int) -> List<Site> {
  var others = List<Site>()
  for way in [-1, 1] {
    others.push(Site { ..site, x: (site.x + way).floor_mod(edge) })
    others.push(Site { ..site, y: (site.y + way).floor_mod(edge) })
    if 0 <= site.z + way < edge { others.push(Site { ..site, z: site.z + way }) }
  }

  others
}

// The atoms that are at most `limit` steps from one of `starts`, through their own ingredient.
fn within(crystal: Crystal, starts: [Site], limit: Int) -> Set<Site> {
  var found = Set.of(starts), queue = Deque<(Site, Int)>()
  for site in starts { queue.push_back((site, 0)) }
  while queue.pop_front() is some((site, steps)) {
    if steps == limit { continue }
    for other in steps_from(site, crystal.edge) {
      if crystal.holds_b(other) == crystal.holds_b(site) and found.add(other) {
        queue.push_back((other, steps + 1))
      }
    }
  }

  found
}
