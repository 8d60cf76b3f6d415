// The plain version: one sample, with a byte for each site, and one swap at a time. It's what the
// fast version is checked and timed against, so it shares none of that one's layout or arithmetic.
import splitmix
import ./cube { Point }
import ./model
import ./physics { Axis, Chances, Edge, even_chance }

pub type Coordinate = Int where 0 <= it < 1024
pub data Site { x: Coordinate, y: Coordinate, z: Coordinate }

pub spec fn Site.point(self) -> Point { Point { x: @x, y: @y, z: @z } }
pub spec fn Site.is_within(self, edge: Int) -> Bool { @x < edge and @y < edge and @z < edge }

// `is_b` has the site (x, y, z) at (z * edge + y) * edge + x.
pub data Crystal { edge: Edge, is_b: List<Bool> } where is_b.size == edge * edge * edge

// Offers a swap across every bond, in the order that suits this version's memory best.
pub fn Crystal.sweep(edit self, chances: Chances, edit random_state: u64) {
  each_site(@edge, site => {
    @offer_swap(site, :x, chances, () => u32.wrap(splitmix.next(edit random_state)))
    @offer_swap(site, :y, chances, () => u32.wrap(splitmix.next(edit random_state)))
    @offer_swap(site, :z, chances, () => u32.wrap(splitmix.next(edit random_state)))
  })
}

// Offers a swap between a site and the next one along the axis. `draw` gives the random number.
pub inline fn Crystal.offer_swap(
  edit self,
  site: Site,
  axis: Axis,
  chances: Chances,
  draw: fn() -> u32,
) {
  proved require site.is_within(@edge)
  claim @is_b.count(atom => atom) == (old @is_b).count(atom => atom)
  claim model.keeps_the_rules(old self, self, chances), @edge == old @edge

  if @is_unlike(site, axis) { @judge_swap(site, axis, chances, draw()) }
}

// Whether a site's atom differs from the next one along the axis.
pub inline fn Crystal.is_unlike(self, site: Site, axis: Axis) -> Bool {
  proved require site.is_within(@edge)
  claim result == (model.is_b(self, site.point()) != model.is_b(self, site.point().along(axis, 1)))

  @holds_b(site) != @holds_b(@next_along(site, axis))
}

// Swaps two unlike atoms, if the number allows it.
pub inline fn Crystal.judge_swap(edit self, site: Site, axis: Axis, chances: Chances, number: u32) {
  spec point = site.point()
  proved require site.is_within(@edge),
    model.is_b(self, point) != model.is_b(self, point.along(axis, 1))
  claim self == model.offered(old self, point, axis, chances, number)
  claim model.keeps_the_rules(old self, self, chances)
  claim @is_b.count(atom => atom) == (old @is_b).count(atom => atom)

  other = @next_along(site, axis)
  proof {
    model.offer_is_local(self, point, axis, chances, number)
    model.an_offer_keeps_the_rules(self, point, axis, chances, number)
    model.same_neighbors(self, other.point(), point.along(axis, 1))
    model.same_flip(model.flipped(self, point), other.point(), point.along(axis, 1))
  }

  // The bond between the two is counted from both ends, and stays unlike. The other ten all change.
  unlike = @unlike_neighbors(site) + @unlike_neighbors(other) - 2
  if accepts(chances, 5 - unlike, number) { @swap(site, other) }
}

inline fn Crystal.swap(edit self, site: Site, other: Site) {
  proved require site.is_within(@edge), other.is_within(@edge), @holds_b(site) != @holds_b(other)
  claim self == model.flipped(model.flipped(old self, site.point()), other.point())
  claim @is_b.count(atom => atom) == (old @is_b).count(atom => atom)

  @is_b.swap(@index(site), @index(other))
}

// Whether a swap that adds 2 * steps unlike bonds goes ahead, given its random number.
pub fn accepts(chances: Chances, steps: Int, number: u32) -> Bool {
  require -5 <= steps <= 5
  claim result == model.is_accepted(chances, steps, number)

  if steps > 0 {
    number < chances.uphill[steps - 1]
  } else if steps < 0 {
    number >= chances.uphill[-steps - 1]
  } else {
    number < even_chance
  }
}

pub fn Crystal.b_count(self) -> Int { @is_b.count(atom => atom) }

// The energy, in units of the attraction.
pub fn Crystal.unlike_bonds(self) -> Int {
  var ends = 0
  each_site(@edge, site => { ends += @unlike_neighbors(site) })
  ends / 2
}

pub inline fn Crystal.holds_b(self, site: Site) -> Bool {
  claim if site.is_within(@edge) { result == model.is_b(self, site.point()) }

  @is_b[@index(site)]
}

// Visits the sites in the order of `is_b`.
pub inline fn each_site(edge: Edge, visit: fn(Site)) {
  for z in 0..edge {
    for y in 0..edge {
      for x in 0..edge { visit(Site { x, y, z }) }
    }
  }
}

inline fn Crystal.unlike_neighbors(self, site: Site) -> Int {
  proved require site.is_within(@edge)
  claim result == model.unlike_neighbors(self, site.point())

  spec point = site.point()
  proof {
    model.same_site(self, point.plus(1, 0, 0), Site { ..site, x: @after(site.x) }.point())
    model.same_site(self, point.plus(-1, 0, 0), Site { ..site, x: @before(site.x) }.point())
    model.same_site(self, point.plus(0, 1, 0), Site { ..site, y: @after(site.y) }.point())
    model.same_site(self, point.plus(0, -1, 0), Site { ..site, y: @before(site.y) }.point())
    model.same_site(self, point.plus(0, 0, 1), Site { ..site, z: @after(site.z) }.point())
    model.same_site(self, point.plus(0, 0, -1), Site { ..site, z: @before(site.z) }.point())
  }

  own = @holds_b(site)
  Int(@holds_b(Site { ..site, x: @after(site.x) }) != own)
    + Int(@holds_b(Site { ..site, x: @before(site.x) }) != own)
    + Int(@holds_b(Site { ..site, y: @after(site.y) }) != own)
    + Int(@holds_b(Site { ..site, y: @before(site.y) }) != own)
    + Int(@holds_b(Site { ..site, z: @after(site.z) }) != own)
    + Int(@holds_b(Site { ..site, z: @before(site.z) }) != own)
}

inline fn Crystal.next_along(self, site: Site, axis: Axis) -> Site {
  proved require site.is_within(@edge)
  claim result.is_within(@edge),
    result.point().inside(@edge) == site.point().along(axis, 1).inside(@edge)
  claim model.is_b(self, result.point()) == model.is_b(self, site.point().along(axis, 1))

  match axis {
    :x => Site { ..site, x: @after(site.x) }
    :y => Site { ..site, y: @after(site.y) }
    :z => Site { ..site, z: @after(site.z) }
  }
}

inline fn Crystal.index(self, site: Site) -> Int {
  claim if site.is_within(@edge) { result == model.index(site.point(), @edge) }

  (site.z * @edge + site.y) * @edge + site.x
}

inline fn Crystal.after(self, at: Int) -> Int {
  if at == @edge - 1 { 0 } else { at + 1 }
}

inline fn Crystal.before(self, at: Int) -> Int {
  if at == 0 { @edge - 1 } else { at - 1 }
}
