// Why visiting the planes in the slabs' order gives the model's sweeps.
part of sweeps

spec fn Rule.course(self, sample: Int) -> Course { Course { chances: @chances.whole(), sample } }

spec fn Rule.after(self, view: View, sweep: Int) -> View {
  View {
    ..view,
    crystal: @course(view.sample).after_visit(view.crystal, @choices, sweep, view.plane),
  }
}

// The position in `held` that's a few on from `index`.
spec fn near(index: Int, offset: Int, size: Int) -> Int {
  if index + offset < 0 {
    index + offset + size
  } else if index + offset >= size {
    index + offset - size
  } else {
    index + offset
  }
}

spec fn shows_at(held: [Plane], index: Int, offset: Int, view: View) -> Bool {
  held.get(near(index, offset, held.size)) is some(plane) and plane.shows(view.beside(offset))
}

// What a visit to `plane`, which is at `index`, does to the planes that are held.
spec fn Rule.has_visited(
  self,
  before: [Plane],
  after: [Plane],
  index: Int,
  sweep: Int,
  plane: Int,
) -> Bool {
  after.size == before.size
    and (every offset in -1..3 {
      before.get(near(index, offset, before.size)) is some(reached) and reached.has_sites()
    })
    and (every i in 0..before.size {
      after[i].edge == before[i].edge
        and after[i].has_sites() == before[i].has_sites()
        and (i == index or i == near(index, 1, before.size) or after[i] == before[i])
    })
    and every view: View {
      if view.plane == plane
          and shows_at(before, index, -1, view)
          and shows_at(before, index, 0, view)
          and shows_at(before, index, 1, view)
          and shows_at(before, index, 2, view) {
        shows_at(after, index, 0, @after(view, sweep))
          and shows_at(after, index, 1, @after(view, sweep))
      }
    }
}

// Whether every sample has had some sweeps, and some visits of the next.
spec fn Rule.leads_to(
  self,
  start: [Plane],
  now: [Plane],
  edge: Edge,
  first: Int,
  sweeps: Int,
  visits: Int,
) -> Bool {
  samples.is_whole(now, edge) and every sample in 0..64 {
    swept =
      @course(sample).after_sweeps(samples.crystal_of(start, edge, sample), @choices, first, sweeps)
    samples.crystal_of(now, edge, sample)
      == @course(sample).after_visits(swept, @choices, first + sweeps, visits)
  }
}

proof fn Rule.visits_the_lattice(
  self,
  before: [Plane],
  after: [Plane],
  edge: Edge,
  sweep: Int,
  plane: Int,
  sample: Int,
) {
  spec crystal = samples.crystal_of(before, edge, sample)
  spec visited = @course(sample).after_visit(crystal, @choices, sweep, plane)

  require samples.is_whole(before, edge),
    0 <= plane < edge,
    0 <= sample < 64,
    @has_visited(before, after, plane, sweep, plane)

  claim samples.crystal_of(after, edge, sample) == visited

  view = View { crystal, sample, plane }
  samples.shows_its_crystal(before, edge, sample)
  prove every offset in -1..3 { shows_at(before, plane, offset, view) } by {
    before[near(plane, offset, edge)].still_shows(
      View { ..view, plane: near(plane, offset, edge) },
      view.beside(offset),
    )
  }

  prove every other in 0..edge {
    after[other].shows(View { crystal: visited, sample, plane: other })
  } by {
    wanted = View { crystal: visited, sample, plane: other }
    if course.is_untouched(other, plane, edge) {
      @course(sample).visit_stays_near(crystal, @choices, sweep, plane, other)
    } else {
      after[other].still_shows(@after(view, sweep).beside(Int(other != plane)), wanted)
    }
  }

  samples.shows_no_other(after, visited, sample)
}

proof fn Rule.takes_a_turn(
  self,
  start: [Plane],
  before: [Plane],
  after: [Plane],
  edge: Edge,
  first: Int,
  sweeps: Int,
  turn: Int,
) {
  spec plane = slabs.plane_at(edge, turn)

  require turn >= 0,
    @leads_to(start, before, edge, first, sweeps, turn),
    @has_visited(before, after, plane, first + sweeps, plane)

  claim @leads_to(start, after, edge, first, sweeps, turn + 1)

  prove every sample in 0..64 {
    swept =
      @course(sample).after_sweeps(samples.crystal_of(start, edge, sample), @choices, first, sweeps)
    samples.crystal_of(after, edge, sample)
      == @course(sample).after_visits(swept, @choices, first + sweeps, turn + 1)
  } by {
    @visits_the_lattice(before, after, edge, first + sweeps, plane, sample)
  }
}
