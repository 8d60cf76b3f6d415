// Sums over a cube whose faces wrap around. Only claims use this module.
import ./physics { Axis, Edge }

// Any three numbers name a site, since the cube repeats in every direction.
pub spec data Point { x: Int, y: Int, z: Int }

pub spec fn Point.plus(self, x: Int, y: Int, z: Int) -> Point {
  Point { x: @x + x, y: @y + y, z: @z + z }
}

pub spec fn Point.along(self, axis: Axis, steps: Int) -> Point {
  match axis {
    :x => @plus(steps, 0, 0)
    :y => @plus(0, steps, 0)
    :z => @plus(0, 0, steps)
  }
}

pub spec fn wrapped(at: Int, edge: Edge) -> Int {
  opaque

  claim 0 <= result < edge
  claim if 0 <= at < edge { result == at }
  claim if -edge <= at < 0 { result == at + edge }
  claim if edge <= at < 2 * edge { result == at - edge }

  at.floor_mod(edge)
}

pub spec fn Point.inside(self, edge: Edge) -> Point {
  Point { x: wrapped(@x, edge), y: wrapped(@y, edge), z: wrapped(@z, edge) }
}

pub proof fn wrapped_sum(a: Int, b: Int, edge: Edge) {
  claim wrapped(a + b, edge) == wrapped(wrapped(a, edge) + wrapped(b, edge), edge)

  whole_laps(wrapped(a, edge) + wrapped(b, edge), a.floor_div(edge) + b.floor_div(edge), edge)
}

pub proof fn whole_laps(at: Int, laps: Int, edge: Edge) {
  claim wrapped(at + laps * edge, edge) == wrapped(at, edge)
}

// Two points are the same site just when they are after the same move.
pub proof fn move_both(a: Point, b: Point, x: Int, y: Int, z: Int, edge: Edge) {
  claim (a.plus(x, y, z).inside(edge) == b.plus(x, y, z).inside(edge))
    == (a.inside(edge) == b.inside(edge))

  add_to_both(a.x, b.x, x, edge)
  add_to_both(a.y, b.y, y, edge)
  add_to_both(a.z, b.z, z, edge)
}

pub proof fn add_to_both(a: Int, b: Int, more: Int, edge: Edge) {
  claim (wrapped(a + more, edge) == wrapped(b + more, edge))
    == (wrapped(a, edge) == wrapped(b, edge))

  wrapped_sum(a, more, edge)
  wrapped_sum(b, more, edge)
}

// Numbers that are less than a lap apart stay apart.
pub proof fn stays_apart(at: Int, edge: Edge) {
  claim wrapped(at + 1, edge) != wrapped(at, edge) and wrapped(at + 2, edge) != wrapped(at, edge)
  claim wrapped(at - 1, edge) != wrapped(at, edge)
    and wrapped(at - 1, edge) != wrapped(at + 1, edge)
}

pub proof fn are_apart(a: Int, b: Int, edge: Edge) {
  claim if 0 < (a - b).abs() < edge { wrapped(a, edge) != wrapped(b, edge) }
}

// The sum of the first `count` terms.
pub spec fn sum_to(count: Int, term: fn(Int) -> Int) -> Int {
  if count <= 0 { 0 } else { sum_to(count - 1, term) + term(count - 1) }
}

// Adds up a number for each site.
pub spec fn total(edge: Edge, term: fn(Point) -> Int) -> Int {
  sum_to(edge, z => sum_to(edge, y => sum_to(edge, x => term(Point { x, y, z }))))
}

pub proof fn same_sums(count: Int, f: fn(Int) -> Int, g: fn(Int) -> Int) {
  require every i in 0..count { f(i) == g(i) }
  claim sum_to(count, f) == sum_to(count, g)

  if count > 0 { same_sums(count - 1, f, g) }
}

pub proof fn added_sums(count: Int, f: fn(Int) -> Int, g: fn(Int) -> Int, both: fn(Int) -> Int) {
  require every i in 0..count { both(i) == f(i) + g(i) }
  claim sum_to(count, both) == sum_to(count, f) + sum_to(count, g)

  if count > 0 { added_sums(count - 1, f, g, both) }
}

// The second sum has `more` added to one of its terms, if it gets that far.
proof fn one_more(count: Int, f: fn(Int) -> Int, g: fn(Int) -> Int, at: Int, more: Int) {
  require every i in 0..count {
    g(i) == f(i) + if i == at { more } else { 0 }
  }

  claim sum_to(count, g) == sum_to(count, f) + if 0 <= at < count { more } else { 0 }

  if count > 0 { one_more(count - 1, f, g, at, more) }
}

// The second total has `more` added to one site's number.
pub proof fn one_site_differs(
  edge: Edge,
  f: fn(Point) -> Int,
  g: fn(Point) -> Int,
  site: Point,
  more: Int,
) {
  spec at = site.inside(edge)

  require every point: Point {
    if point == point.inside(edge) {
      g(point) == f(point) + if point == at { more } else { 0 }
    }
  }

  claim total(edge, g) == total(edge, f) + more

  prove every z in 0..edge {
    sum_to(edge, y => sum_to(edge, x => g(Point { x, y, z })))
      == sum_to(edge, y => sum_to(edge, x => f(Point { x, y, z })))
        + if z == at.z { more } else { 0 }
  } by {
    prove every y in 0..edge {
      sum_to(edge, x => g(Point { x, y, z }))
        == sum_to(edge, x => f(Point { x, y, z })) + if y == at.y and z == at.z { more } else { 0 }
    } by {
      one_more(
        edge,
        x => f(Point { x, y, z }),
        x => g(Point { x, y, z }),
        at.x,
        if y == at.y and z == at.z { more } else { 0 },
      )
    }

    one_more(
      edge,
      y => sum_to(edge, x => f(Point { x, y, z })),
      y => sum_to(edge, x => g(Point { x, y, z })),
      at.y,
      if z == at.z { more } else { 0 },
    )
  }

  one_more(
    edge,
    z => sum_to(edge, y => sum_to(edge, x => f(Point { x, y, z }))),
    z => sum_to(edge, y => sum_to(edge, x => g(Point { x, y, z }))),
    at.z,
    more,
  )
}

// A square's rows add up to the same as its columns.
proof fn swap_sums(
  size: Int,
  cell: fn(Int, Int) -> Int,
  row: fn(Int) -> Int,
  column: fn(Int) -> Int,
) {
  require every i in 0..size { row(i) == sum_to(size, j => cell(i, j)) }
  require every j in 0..size { column(j) == sum_to(size, i => cell(i, j)) }
  claim sum_to(size, row) == sum_to(size, column)

  swap_first_rows(size, size, cell)
  same_sums(size, row, i => sum_to(size, j => cell(i, j)))
  same_sums(size, column, j => sum_to(size, i => cell(i, j)))
}

proof fn swap_first_rows(rows: Int, columns: Int, cell: fn(Int, Int) -> Int) {
  claim sum_to(rows, i => sum_to(columns, j => cell(i, j)))
    == sum_to(columns, j => sum_to(rows, i => cell(i, j)))

  if rows > 0 {
    swap_first_rows(rows - 1, columns, cell)
    added_sums(
      columns,
      j => sum_to(rows - 1, i => cell(i, j)),
      j => cell(rows - 1, j),
      j => sum_to(rows, i => cell(i, j)),
    )
  } else {
    only_zeros(columns, j => sum_to(rows, i => cell(i, j)))
  }
}

pub proof fn only_zeros(count: Int, f: fn(Int) -> Int) {
  require every i in 0..count { f(i) == 0 }
  claim sum_to(count, f) == 0

  if count > 0 { only_zeros(count - 1, f) }
}

// A sum around the cube can start anywhere. This is its first `count` terms, from `start` on.
proof fn starts_anywhere(edge: Edge, f: fn(Int) -> Int, g: fn(Int) -> Int, start: Int, count: Int) {
  require 0 <= start < edge,
    0 <= count <= edge,
    every i in 0..edge { g(i) == f(wrapped(i + start, edge)) }
  claim sum_to(count, g) + sum_to(start, f)
    == sum_to(min(start + count, edge), f) + sum_to(start + count - edge, f)

  if count > 0 { starts_anywhere(edge, f, g, start, count - 1) }
}

// A total can be added up by the lattice's planes and lines, which slant, and can start at any
// height. `slanted` takes the plane, the line and the position on it.
pub proof fn total_by_planes(
  edge: Edge,
  term: fn(Point) -> Int,
  slanted: fn(Int, Int, Int) -> Int,
  height: Int,
) {
  require every plane in 0..edge {
    every line in 0..edge {
      every at in 0..edge {
        slanted(plane, line, at)
          == term(Point { x: plane + at, y: line + at, z: at + height }.inside(edge))
      }
    }
  }

  require -1 <= height <= 0
  claim sum_to(edge, plane => sum_to(edge, line => sum_to(edge, at => slanted(plane, line, at))))
    == total(edge, term)

  swap_sums(
    edge,
    (plane, line) => sum_to(edge, at => slanted(plane, line, at)),
    plane => sum_to(edge, line => sum_to(edge, at => slanted(plane, line, at))),
    line => sum_to(edge, plane => sum_to(edge, at => slanted(plane, line, at))),
  )
  prove every line in 0..edge {
    sum_to(edge, plane => sum_to(edge, at => slanted(plane, line, at)))
      == sum_to(edge, at => sum_to(edge, plane => slanted(plane, line, at)))
  } by {
    swap_first_rows(edge, edge, (plane, at) => slanted(plane, line, at))
  }

  swap_sums(
    edge,
    (line, at) => sum_to(edge, plane => slanted(plane, line, at)),
    line => sum_to(edge, plane => sum_to(edge, at => slanted(plane, line, at))),
    at => sum_to(edge, line => sum_to(edge, plane => slanted(plane, line, at))),
  )
  prove every at in 0..edge {
    sum_to(edge, line => sum_to(edge, plane => slanted(plane, line, at)))
      == sum_to(edge, y => sum_to(edge, x => term(Point {
        x,
        y,
        z: wrapped(at + wrapped(height, edge), edge),
      })))
  } by {
    z = wrapped(at + wrapped(height, edge), edge)
    prove every line in 0..edge {
      sum_to(edge, plane => slanted(plane, line, at))
        == sum_to(edge, x => term(Point { x, y: wrapped(line + at, edge), z }))
    } by {
      starts_anywhere(
        edge,
        x => term(Point { x, y: wrapped(line + at, edge), z }),
        plane => slanted(plane, line, at),
        at,
        edge,
      )
    }

    starts_anywhere(
      edge,
      y => sum_to(edge, x => term(Point { x, y, z })),
      line => sum_to(edge, plane => slanted(plane, line, at)),
      at,
      edge,
    )
  }

  starts_anywhere(
    edge,
    z => sum_to(edge, y => sum_to(edge, x => term(Point { x, y, z }))),
    at => sum_to(edge, line => sum_to(edge, plane => slanted(plane, line, at))),
    wrapped(height, edge),
    edge,
  )
}

// Zeros at the end of a sum can be left off.
pub proof fn cut_short(count: Int, f: fn(Int) -> Int, g: fn(Int) -> Int, end: Int) {
  require every i in 0..count {
    f(i) == if i < end { g(i) } else { 0 }
  }

  claim sum_to(count, f) == sum_to(min(end, count), g)

  if count > 0 { cut_short(count - 1, f, g, end) }
}

// A sum can be carried on with some more terms.
pub proof fn carries_on(f: fn(Int) -> Int, done: Int, more: Int, g: fn(Int) -> Int) {
  require done >= 0, more >= 0, every i in 0..more { g(i) == f(done + i) }
  claim sum_to(done + more, f) == sum_to(done, f) + sum_to(more, g)

  if more > 0 { carries_on(f, done, more - 1, g) }
}

pub proof fn added_totals(
  edge: Edge,
  f: fn(Point) -> Int,
  g: fn(Point) -> Int,
  both: fn(Point) -> Int,
) {
  require every site: Point { both(site) == f(site) + g(site) }
  claim total(edge, both) == total(edge, f) + total(edge, g)

  prove every z in 0..edge {
    sum_to(edge, y => sum_to(edge, x => both(Point { x, y, z })))
      == sum_to(edge, y => sum_to(edge, x => f(Point { x, y, z })))
        + sum_to(edge, y => sum_to(edge, x => g(Point { x, y, z })))
  } by {
    added_sums(
      edge,
      y => sum_to(edge, x => f(Point { x, y, z })),
      y => sum_to(edge, x => g(Point { x, y, z })),
      y => sum_to(edge, x => both(Point { x, y, z })),
    )
  }

  added_sums(
    edge,
    z => sum_to(edge, y => sum_to(edge, x => f(Point { x, y, z }))),
    z => sum_to(edge, y => sum_to(edge, x => g(Point { x, y, z }))),
    z => sum_to(edge, y => sum_to(edge, x => both(Point { x, y, z }))),
  )
}
