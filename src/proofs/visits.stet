// Why a visit does to each sample what the model does.
part of planes

// One sample of a plane, and the model's crystal that it's compared with.
pub spec data View { crystal: Crystal, sample: Int, plane: Int }

pub spec fn View.beside(self, offset: Int) -> View { View { ..self, plane: @plane + offset } }

// Whether the words hold that plane of the crystal.
spec fn View.is_in(self, words: [u64], edge: Edge) -> Bool {
  opaque

  claim if result { @crystal.edge == edge and 0 <= @sample < 64 }

  @crystal.edge == edge and 0 <= @sample < 64 and every line in 0..edge {
    every at in 0..edge {
      has_bit(site_word(words, edge, line, at), @sample)
        == is_b(@crystal, site_at(@plane, line, at))
    }
  }
}

spec fn Reach.shows(self, view: View) -> Bool {
  view.beside(-1).is_in(@before, @edge)
    and view.is_in(@here, @edge)
    and view.beside(1).is_in(@next, @edge)
    and view.beside(2).is_in(@after, @edge)
}

proof fn View.holds_anywhere(self, words: [u64], edge: Edge, line: Int, at: Int) {
  require @is_in(words, edge)
  claim has_bit(site_word(words, edge, line, at), @sample)
    == is_b(@crystal, site_at(@plane, line, at))

  (near_line, near_at) = (wrapped(line, edge), wrapped(at, edge))
  prove has_bit(site_word(words, edge, near_line, near_at), @sample)
    == is_b(@crystal, site_at(@plane, near_line, near_at))
  course.same_place(site_at(@plane, line, at), site_at(@plane, near_line, near_at), edge)
}

// A view only depends on its own plane of the crystal, on whichever lap that's numbered.
proof fn View.carries_over(self, words: [u64], edge: Edge, other: View) {
  require @is_in(words, edge), other.sample == @sample, other.crystal.edge == edge
  require wrapped(other.plane, edge) == wrapped(@plane, edge),
    course.agree_on(@crystal, other.crystal, other.plane)
  claim other.is_in(words, edge)

  prove every line in 0..edge {
    every at in 0..edge {
      has_bit(site_word(words, edge, line, at), @sample)
        == is_b(other.crystal, site_at(other.plane, line, at))
    }
  } by {
    @holds_anywhere(words, edge, line, at)
    course.same_place(site_at(@plane, line, at), site_at(other.plane, line, at), edge)
  }
}

proof fn Reach.reads_the_site(self, view: View, line: Int, at: Int, x: Int, y: Int, z: Int) {
  require @is_laid_out(), @shows(view), 0 <= at < @edge, -2 <= z <= 1, -1 <= x - z <= 2
  claim has_bit(@word(line, at, x, y, z), view.sample)
    == is_b(view.crystal, site_at(view.plane, line, at).plus(x, y, z))

  margins_wrap(@plane(x - z), @edge, line + y - z, at + z)
  view.beside(x - z).holds_anywhere(@plane(x - z), @edge, line + y - z, at + z)
}

proof fn Reach.reads_the_neighbors(
  self,
  view: View,
  line: Int,
  at: Int,
  axis: Axis,
  x: Int,
  y: Int,
  z: Int,
) {
  spec is_first = (x, y, z) == (0, 0, 0)
  spec end = site_at(view.plane, line, at).plus(x, y, z)
  spec partner = end.along(axis, if is_first == (axis is :z) { -1 } else { 1 })
  spec five = @five(line, at, x, y, z, axis, if is_first { -1 } else { 1 })

  require @is_laid_out(), @shows(view), 0 <= at < @edge
  require is_first or (x, y, z) == (Int(axis is :x), Int(axis is :y), -Int(axis is :z))

  claim has_bit(@word(line, at, x, y, z), view.sample) == is_b(view.crystal, end)
  claim slopes.unlike_count(@word(line, at, x, y, z), five, view.sample)
    == model.unlike_neighbors(view.crystal, end) - model.unlike(view.crystal, end, partner)

  @reads_the_site(view, line, at, x, y, z)
  @reads_the_site(view, line, at, x + 1, y, z)
  @reads_the_site(view, line, at, x - 1, y, z)
  @reads_the_site(view, line, at, x, y + 1, z)
  @reads_the_site(view, line, at, x, y - 1, z)
  @reads_the_site(view, line, at, x, y, z + 1)
  @reads_the_site(view, line, at, x, y, z - 1)
}

spec fn Offering.bonds(self, view: View) -> Bonds {
  Bonds {
    plan: Course { chances: @chances.whole(), sample: view.sample },
    crystal: view.crystal,
    first: @first,
    plane: view.plane,
    line: @line,
    axis: @axis,
  }
}

// The words that are read for a bond are its two ends and their true neighbors.
proof fn Offering.judges_like_the_model(self, view: View, at: Int) {
  require @reach.is_laid_out(), @reach.shows(view), 0 <= at < @reach.edge
  claim has_bit(@verdict(at), view.sample) == @bonds(view).moves(view.crystal, at)

  sites = @reach.sites(@line, at, @axis)
  start = course.bond_start(view.plane, @line, at, @axis)
  @reach.reads_the_neighbors(view, @line, at, @axis, 0, 0, 0)
  @reach.reads_the_neighbors(
    view,
    @line,
    at,
    @axis,
    Int(@axis is :x),
    Int(@axis is :y),
    -Int(@axis is :z),
  )
  prove (has_bit(sites.first, view.sample) != has_bit(sites.second, view.sample))
    == (is_b(view.crystal, start) != is_b(view.crystal, start.along(@axis, 1)))

  if has_bit(sites.first, view.sample) != has_bit(sites.second, view.sample) {
    prove slopes.unlike_count(~sites.first, sites.around_second, view.sample)
      == slopes.unlike_count(sites.second, sites.around_second, view.sample)
    prove sites.steps(view.sample) == model.steps_up(view.crystal, start, @axis)
  }
}

spec fn Offering.after(self, view: View) -> View {
  View { ..view, crystal: @bonds(view).after(view.crystal.edge) }
}

proof fn Offering.changes_like_the_model(self, view: View, offset: Int, words: [u64]) {
  require @reach.is_laid_out(), @reach.shows(view), 0 <= offset <= 1, @leaves(offset, words)
  claim @after(view).beside(offset).is_in(words, @reach.edge)

  edge = @reach.edge
  prove every line in 0..edge {
    every at in 0..edge {
      has_bit(site_word(words, edge, line, at), view.sample)
        == is_b(@after(view).crystal, site_at(view.plane + offset, line, at))
    }
  } by {
    @flips_like_the_model(view, offset, line, at)
  }
}

proof fn Offering.flips_like_the_model(self, view: View, offset: Int, line: Int, at: Int) {
  spec site = site_at(view.plane + offset, line, at)

  require @reach.is_laid_out(), @reach.shows(view), 0 <= offset <= 1, 0 <= at < @reach.edge

  claim has_bit(@flips_at(offset, line, at), view.sample)
    == (is_b(@after(view).crystal, site) != is_b(view.crystal, site))

  @bonds(view).act_alone(@reach.edge)
  cube.stays_apart(view.plane, @reach.edge)
  @judges_like_the_model(view, at)
  @judges_like_the_model(view, wrapped(at + Int(@axis is :z), @reach.edge))
}

proof fn Offering.follows_the_model(self, view: View, here: [u64], next: [u64]) {
  require @reach.is_laid_out(), @reach.shows(view), @leaves(0, here), @leaves(1, next)
  claim Reach { ..@reach, here, next }.shows(@after(view))

  // Two planes change, and the two outside them don't.
  @changes_like_the_model(view, 0, here)
  @changes_like_the_model(view, 1, next)  // The bonds' second ends may be here.
  cube.stays_apart(view.plane, @reach.edge)
  cube.stays_apart(view.plane + 1, @reach.edge)
  @bonds(view).stay_near(view.plane - 1)
  @bonds(view).stay_near(view.plane + 2)
}

pub spec fn View.after_lines(self, chances: Chances, first: Position, count: Int) -> View {
  View {
    ..self,
    crystal: Course { chances, sample: @sample }.after_lines(@crystal, first, @plane, count),
  }
}

// Whether each sample has gone from the start of a visit to the end of its first `count` lines.
spec fn Reach.leads_to(self, now: Reach, chances: Chances, first: Position, count: Int) -> Bool {
  opaque
  every view: View {
    if @shows(view) { now.shows(view.after_lines(chances, first, count)) }
  }
}

proof fn Reach.takes_a_line(
  self,
  first: Position,
  x: Offering,
  y: Offering,
  z: Offering,
  now: Reach,
) {
  spec (chances, edge) = (x.chances.whole(), @edge)

  require x.reach.is_laid_out(),
    x.reach.edge == edge,
    @leads_to(x.reach, chances, first, x.line),
    x.line >= 0
  require x.axis is :x, x.first == skipped(first, 3 * edge * x.line)
  require y == Offering { ..x, reach: y.reach, axis: :y, first: skipped(x.first, edge) },
    x.gives(y.reach)
  require z == Offering { ..x, reach: z.reach, axis: :z, first: skipped(y.first, edge) },
    y.gives(z.reach)
  require z.gives(now)

  claim @leads_to(now, chances, first, x.line + 1)

  choices.skips_add(x.first, edge, edge)
  prove every view: View {
    if @shows(view) { now.shows(view.after_lines(chances, first, x.line + 1)) }
  } by {
    so_far = view.after_lines(chances, first, x.line)
    y.follows_the_model(x.after(so_far), z.reach.here, z.reach.next)
    z.follows_the_model(y.after(x.after(so_far)), now.here, now.next)
    unfold Course { chances, sample: view.sample }.after_line(
      so_far.crystal, x.first, view.plane, x.line,
    )
    prove z.after(y.after(x.after(so_far))) == view.after_lines(chances, first, x.line + 1)
  }
}

spec fn Offering.gives(self, now: Reach) -> Bool {
  now == Reach { ..@reach, here: now.here, next: now.next }
    and @leaves(0, now.here)
    and @leaves(1, now.next)
}

pub proof fn Plane.still_shows(self, view: View, other: View) {
  require @shows(view), other.sample == view.sample, other.crystal.edge == @edge
  require wrapped(other.plane, @edge) == wrapped(view.plane, @edge),
    course.agree_on(view.crystal, other.crystal, other.plane)
  claim @shows(other)

  view.carries_over(@words, @edge, other)
}

pub proof fn Plane.has_the_site(self, view: View, line: Int, at: Int) {
  require @shows(view)
  claim has_bit(@word(line, at), view.sample) == is_b(view.crystal, site_at(view.plane, line, at))

  view.holds_anywhere(@words, @edge, line, at)
}

pub proof fn Plane.shows_if_words_do(self, view: View) {
  require @has_sites(), view.crystal.edge == @edge, 0 <= view.sample < 64
  require every line in 0..@edge {
    every at in 0..@edge {
      has_bit(@word(line, at), view.sample) == is_b(view.crystal, site_at(view.plane, line, at))
    }
  }

  claim @shows(view)
}
