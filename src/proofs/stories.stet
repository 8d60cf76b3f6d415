// What a plane should hold, when the planes have had different numbers of visits.
part of sweeps

// One sample's round of sweeps, as a single core would make it.
spec data Story { plan: Course, crystal: Crystal, source: Choices, first: Int }

// A moment in it, after some whole sweeps and some visits of the next.
spec data Time { sweep: Int, turn: Int }

spec fn Story.has(self, time: Time) -> Bool { time.sweep >= 0 and 0 <= time.turn <= @crystal.edge }

spec fn Story.at(self, time: Time) -> Crystal {
  opaque

  claim result.edge == @crystal.edge

  swept = @plan.after_sweeps(@crystal, @source, @first, time.sweep)
  @plan.after_visits(swept, @source, @first + time.sweep, time.turn)
}

spec fn Story.view(self, time: Time, plane: Int) -> View {
  View { crystal: @at(time), sample: @plan.sample, plane }
}

spec fn Story.visits(self, time: Time, plane: Int) -> Int {
  time.sweep + Int(slabs.turn_of(@crystal.edge, wrapped(plane, @crystal.edge)) < time.turn)
}

// Only visits to a plane and to the one before it can change it, so their numbers say what it
// holds.
spec fn Story.version(self, time: Time, plane: Int) -> (Int, Int) {
  (@visits(time, plane - 1), @visits(time, plane))
}

proof fn Story.stays_put(self, early: Time, late: Time, plane: Int) {
  require @has(early), @has(late), @version(early, plane) == @version(late, plane)
  require early.sweep < late.sweep or (early.sweep == late.sweep and early.turn <= late.turn)
  decreases (late.sweep, late.turn)
  claim course.agree_on(@at(early), @at(late), plane)

  edge = @crystal.edge
  if early == late { return }
  if late.turn == 0 {
    before = Time { sweep: late.sweep - 1, turn: edge }
    @stays_put(early, before, plane)
  } else {
    before = Time { ..late, turn: late.turn - 1 }
    visited = slabs.plane_at(edge, before.turn)
    @stays_put(early, before, plane)
    slabs.planes_are_turns(edge, before.turn)
    cube.add_to_both(plane - 1, visited, 1, edge)
    @plan.visit_stays_near(@at(before), @source, @first + late.sweep, visited, plane)
  }
}

// Whether a plane, unless it's lent out, is as the story has it whenever it's at this version.
spec fn Story.fits(self, held: Plane, plane: Int, version: (Int, Int)) -> Bool {
  opaque
  not held.has_sites() or every time: Time {
    if @has(time) and @version(time, plane) == version { held.shows(@view(time, plane)) }
  }
}

proof fn Story.fits_if_once(self, held: Plane, plane: Int, known: Time) {
  require @has(known), held.shows(@view(known, plane))
  claim @fits(held, plane, @version(known, plane))

  prove every time: Time {
    if @has(time) and @version(time, plane) == @version(known, plane) {
      held.shows(@view(time, plane))
    }
  } by {
    if time.sweep < known.sweep or (time.sweep == known.sweep and time.turn <= known.turn) {
      @stays_put(time, known, plane)
    } else {
      @stays_put(known, time, plane)
    }

    held.still_shows(@view(known, plane), @view(time, plane))
  }
}

proof fn Story.shows_at_any(self, held: Plane, plane: Int, time: Time) {
  require @has(time), held.has_sites(), @fits(held, plane, @version(time, plane))
  claim held.shows(@view(time, plane))
}

proof fn Story.fits_on_any_lap(self, held: Plane, plane: Int, other: Int, version: (Int, Int)) {
  require @fits(held, plane, version),
    wrapped(plane, @crystal.edge) == wrapped(other, @crystal.edge)
  claim @fits(held, other, version)

  cube.add_to_both(plane, other, -1, @crystal.edge)
  if held.has_sites() {
    prove every time: Time {
      if @has(time) and @version(time, other) == version { held.shows(@view(time, other)) }
    } by {
      held.still_shows(@view(time, plane), @view(time, other))
    }
  }
}

// How many visits a plane has had, if it's between the waves on either side of one that's at `at`.
spec fn visits_due(edge: Edge, wave: Int, at: Int, plane: Int) -> Int {
  slabs.slab_of(edge, plane) - wave + Int(plane < at)
}

spec fn Story.is_due(self, held: Plane, plane: Int, wave: Int, at: Int) -> Bool {
  edge = @crystal.edge
  @fits(held, plane, (visits_due(edge, wave, at, plane - 1), visits_due(edge, wave, at, plane)))
}

// Whether the planes from `low` on are as they should be, with their wave at `at`.
spec fn Story.holds(self, held: [Plane], low: Int, wave: Int, at: Int) -> Bool {
  every i in 0..held.size { @is_due(held[i], low + i, wave, at) }
}

spec fn Story.follows(self, rule: Rule, edge: Edge, first: Int) -> Bool {
  @plan.chances == rule.chances.whole()
    and @source == rule.choices
    and @crystal.edge == edge
    and @first == first
    and edge >= 8
}

// A wave finds the planes around it just as a single core would.
proof fn Story.takes_a_visit(
  self,
  rule: Rule,
  before: [Plane],
  after: [Plane],
  low: Int,
  wave: Int,
  at: Int,
) {
  spec edge = @crystal.edge
  spec (index, sweep) = (at - low, slabs.slab_of(edge, at) - wave)

  require @follows(rule, edge, @first), 1 <= index < before.size - 2, slabs.bound(edge, wave) < at
  require @holds(before, low, wave, at),
    rule.has_visited(before, after, index, @first + sweep, wrapped(at, edge))

  claim @holds(after, low, wave, at + 1)

  if sweep < 0 { slabs.bounds_rise(edge, slabs.slab_of(edge, at) + 1, wave) }
  now = Time { sweep, turn: slabs.turn_of(edge, wrapped(at, edge)) }
  next = Time { sweep, turn: now.turn + 1 }
  view = @view(now, wrapped(at, edge))
  prove every plane in at - 2..at + 3 {
    @visits(now, plane) == visits_due(edge, wave, at, plane)
      and @visits(next, plane) == visits_due(edge, wave, at + 1, plane)
  } by {
    slabs.waves_keep_the_order(edge, at, plane)
    cube.are_apart(at, plane, edge)
  }

  prove every offset in -1..3 { shows_at(before, index, offset, view) } by {
    @shows_at_any(before[index + offset], at + offset, now)
    cube.add_to_both(at, wrapped(at, edge), offset, edge)
    before[index + offset].still_shows(@view(now, at + offset), view.beside(offset))
  }

  slabs.turns_are_planes(edge, wrapped(at, edge))
  prove rule.after(view, @first + sweep) == @view(next, wrapped(at, edge))

  prove every i in 0..after.size { @is_due(after[i], low + i, wave, at + 1) } by {
    if index <= i <= index + 1 {
      prove shows_at(after, index, i - index, @view(next, wrapped(at, edge)))
      cube.add_to_both(at, wrapped(at, edge), i - index, edge)
      after[i].still_shows(@view(next, wrapped(at, edge) + i - index), @view(next, low + i))
      @fits_if_once(after[i], low + i, next)
    }
  }
}

// Whether a job's planes are right, with its wave at the start or the end of its run.
spec fn Story.has_job(self, job: Job, is_done: Bool) -> Bool {
  opaque
  :visit(run) = job.task else return true
  @has_run(job.held, run, if is_done { run.end } else { run.start })
}

spec fn Story.has_run(self, held: [Plane], run: Run, at: Int) -> Bool {
  held.size == run.end - run.start + 3
    and slabs.bound(@crystal.edge, run.wave) < run.start
    and @holds(held, run.start - 1, run.wave, at)
}

spec fn Story.starts_run(
  self,
  rule: Rule,
  held: [Plane],
  run: Run,
  edge: Edge,
  first: Int,
) -> Bool {
  @follows(rule, edge, first) and @has_run(held, run, run.start)
}
