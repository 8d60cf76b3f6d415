// Sums over a cube whose faces wrap around. Only claims use this module.
import ./physics { Axis, Edge }

// Any three numbers name a site, since the cube repeats in every direction.
pub spec data Point { x: Int, y: Int, z: Int }

pub spec fn Point.plus(self, x: Int, y: Int, z: Int) -> Point {
  Point { x: @x + x, y: @y + y, z: @z + z }
}

pub spec fn Point.along(self, axis: Axis, steps: Int) -> Point {
  match axis {
    :x => @plus(steps, 0, 0)
    :y => @plus(0, steps, 0)
    :z => @plus(0, 0, steps)
  }
}

pub spec fn wrapped(at: Int, edge: Edge) -> Int {
  opaque

  claim 0 <= result < edge
  claim if 0 <= at < edge { result == at }
  claim if -edge <= at < 0 { result == at + edge }
  claim if edge <= at < 2 * edge { result == at - edge }

  at.floor_mod(edge)
}

pub spec fn Point.inside(self, edge: Edge) -> Point {
  Point { x: wrapped(@x, edge), y: wrapped(@y, edge), z: wrapped(@z, edge) }
}

pub proof fn wrapped_sum(a: Int, b: Int, edge: Edge) {
  claim wrapped(a + b, edge) == wrapped(wrapped(a, edge) + wrapped(b, edge), edge)

  prove a + b
    == wrapped(a, edge) + wrapped(b, edge) + (a.floor_div(edge) + b.floor_div(edge)) * edge

  whole_laps(wrapped(a, edge) + wrapped(b, edge), a.floor_div(edge) + b.floor_div(edge), edge)
}

pub proof fn whole_laps(at: Int, laps: Int, edge: Edge) {
  claim wrapped(at + laps * edge, edge) == wrapped(at, edge)
}

// Two points are the same site just when they are after the same move.
pub proof fn move_both(a: Point, b: Point, x: Int, y: Int, z: Int, edge: Edge) {
  claim (a.plus(x, y, z).inside(edge) == b.plus(x, y, z).inside(edge))
    == (a.inside(edge) == b.inside(edge))

  add_to_both(a.x, b.x, x, edge)
  add_to_both(a.y, b.y, y, edge)
  add_to_both(a.z, b.z, z, edge)
}

pub proof fn add_to_both(a: Int, b: Int, more: Int, edge: Edge) {
  claim (wrapped(a + more, edge) == wrapped(b + more, edge))
    == (wrapped(a, edge) == wrapped(b, edge))

  wrapped_sum(a, more, edge)
  wrapped_sum(b, more, edge)
}

// Numbers that are less than a lap apart stay apart.
pub proof fn stays_apart(at: Int, edge: Edge) {
  claim wrapped(at + 1, edge) != wrapped(at, edge) and wrapped(at + 2, edge) != wrapped(at, edge)
  claim wrapped(at - 1, edge) != wrapped(at, edge)
    and wrapped(at - 1, edge) != wrapped(at + 1, edge)

  wrapped_sum(at, 1, edge)
  wrapped_sum(at, 2, edge)
  wrapped_sum(at, -1, edge)
}

pub proof fn are_apart(a: Int, b: Int, edge: Edge) {
  claim if 0 < (a - b).abs() < edge { wrapped(a, edge) != wrapped(b, edge) }

  wrapped_sum(b, a - b, edge)
}

// The sum of the first `count` terms.
pub spec fn sum_to(count: Int, term: fn(Int) -> Int) -> Int {
  if count <= 0 { 0 } else { sum_to(count - 1, term) + term(count - 1) }
}

// Adds up a number for each site.
pub spec fn total(edge: Edge, term: fn(Point) -> Int) -> Int {
  sum_to(edge, z => sum_to(edge, y => sum_to(edge, x => term(Point { x, y, z }))))
}

pub proof fn same_sums(count: Int, f: fn(Int) -> Int, g: fn(Int) -> Int) {
  require every i in 0..count { f(i) == g(i) }
  claim sum_to(count, f) == sum_to(count, g)

  if count > 0 { same_sums(count - 1, f, g) }
}

pub proof fn added_sums(count: Int, f: fn(Int) -> Int, g: fn(Int) -> Int, both: fn(Int) -> Int) {
  require every i in 0..count { both(i) == f(i) + g(i) }
  claim sum_to(count, both) == sum_to(count, f) + sum_to(count, g)

  if count > 0 { added_sums(count - 1, f, g, both) }
}

// The second sum has `more` added to one of its terms, if it gets that far.
proof fn one_more(count: Int, f: fn(Int) -> Int, g: fn(Int) -> Int, at: Int, more: Int) {
  require every i in 0..count {
    g(i) == f(i) + if i == at { more } else { 0 }
  }

  claim sum_to(count, g) == sum_to(count, f) + if 0 <= at < count { more } else { 0 }

  if count > 0 { one_more(count - 1, f, g, at, more) }
}

// The second total has `more` added to one site's number.
pub proof fn one_site_differs(
  edge: Edge,
  f: fn(Point) -> Int,
  g: fn(Point) -> Int,
  site: Point,
  more: Int,
) {
  spec at = site.inside(edge)

  require every point: Point {
    if point == point.inside(edge) {
      g(point) == f(point) + if point == at { more } else { 0 }
    }
  }

  claim total(edge, g) == total(edge, f) + more

  prove every z in 0..edge {
    sum_to(edge, y => sum_to(edge, x => g(Point { x, y, z })))
      == sum_to(edge, y => sum_to(edge, x => f(Point { x, y, z })))
        + if z == at.z { more } else { 0 }
  } by {
    prove every y in 0..edge {
      sum_to(edge, x => g(Point { x, y, z }))
        == sum_to(edge, x => f(Point { x, y, z })) + if y == at.y and z == at.z { more } else { 0 }
    } by {
      one_more(
        edge,
        x => f(Point { x, y, z }),
        x => g(Point { x, y, z }),
        at.x,
        if y == at.y and z == at.z { more } else { 0 },
      )
    }

    one_more(
      edge,
      y => sum_to(edge, x => f(Point { x, y, z })),
      y => sum_to(edge, x => g(Point { x, y, z })),
      at.y,
      if z == at.z { more } else { 0 },
    )
  }

  one_more(
    edge,
    z => sum_to(edge, y => sum_to(edge, x => f(Point { x, y, z }))),
    z => sum_to(edge, y => sum_to(edge, x => g(Point { x, y, z }))),
    at.z,
    more,
  )
}
