// Why jobs can start and finish in any order, and still give the model's sweeps.
part of sweeps

// Whether each plane is as it should be, for the two waves that it's between.
spec fn Story.has_agenda(self, agenda: Agenda) -> Bool {
  opaque

  claim if result {
    agenda.lattice.size == @crystal.edge and agenda.waves.edge == @crystal.edge
  }

  edge = @crystal.edge
  agenda.lattice.size == edge and agenda.waves.edge == edge and every wave in 0..slabs.count(edge) {
    every plane in agenda.waves.position(wave)..agenda.waves.position(wave + 1) {
      @is_due(agenda.lattice[wrapped(plane, edge)], plane, wave, agenda.waves.position(wave))
    }
  }
}

proof fn Story.plane_is_due(self, agenda: Agenda, wave: Int, plane: Int) {
  require @has_agenda(agenda), 0 <= wave < slabs.count(@crystal.edge)
  require agenda.waves.position(wave) <= plane < agenda.waves.position(wave + 1)
  claim @is_due(
    agenda.lattice[wrapped(plane, @crystal.edge)],
    plane,
    wave,
    agenda.waves.position(wave),
  )
}

// Between sweeps, each wave is at the start of a slab.
proof fn all_have_had(edge: Edge, sweeps: Int, wave: Int, plane: Int) {
  spec at = slabs.bound(edge, wave + sweeps) + 1

  require at <= plane <= slabs.bound(edge, wave + sweeps + 1)

  claim visits_due(edge, wave, at, plane) == sweeps, visits_due(edge, wave, at, plane - 1) == sweeps

  slabs.only_slab(edge, wave + sweeps, plane)
}

proof fn Story.begins(self, agenda: Agenda) {
  spec edge = @crystal.edge

  require samples.shows(agenda.lattice, @crystal, @plan.sample), agenda.waves.edge == edge
  require every i in 0..=slabs.count(edge) { agenda.waves.position(i) == slabs.bound(edge, i) + 1 }

  claim @has_agenda(agenda)

  start = Time { sweep: 0, turn: 0 }
  prove @at(start) == @crystal
  prove every wave in 0..slabs.count(edge) {
    every plane in agenda.waves.position(wave)..agenda.waves.position(wave + 1) {
      @is_due(agenda.lattice[wrapped(plane, edge)], plane, wave, agenda.waves.position(wave))
    }
  } by {
    held = agenda.lattice[wrapped(plane, edge)]
    all_have_had(edge, 0, wave, plane)
    held.still_shows(@view(start, wrapped(plane, edge)), @view(start, plane))
    @fits_if_once(held, plane, start)
  }
}

proof fn Story.ends(self, agenda: Agenda) {
  spec (edge, sweeps) = (@crystal.edge, agenda.waves.sweeps)

  require @has_agenda(agenda), samples.is_whole(agenda.lattice, edge)
  require every i in 0..=slabs.count(edge) {
    agenda.waves.position(i) == slabs.bound(edge, i + sweeps) + 1
  }

  claim samples.crystal_of(agenda.lattice, edge, @plan.sample)
    == @plan.after_sweeps(@crystal, @source, @first, sweeps)

  end = Time { sweep: sweeps, turn: 0 }
  low = slabs.bound(edge, sweeps) + 1
  slabs.next_lap(edge, sweeps, 0)
  prove every number in 0..edge { agenda.lattice[number].shows(@view(end, number)) } by {
    plane = low + wrapped(number - low, edge)
    wave = slabs.slab_of(edge, plane) - sweeps
    cube.add_to_both(number - low, wrapped(number - low, edge), low, edge)
    if wave < 0 { slabs.bounds_rise(edge, wave + sweeps + 1, sweeps) }

    all_have_had(edge, sweeps, wave, plane)
    @shows_at_any(agenda.lattice[number], plane, end)
    agenda.lattice[number].still_shows(@view(end, plane), @view(end, number))
  }

  samples.shows_no_other(agenda.lattice, @at(end), @plan.sample)
}

// The last wave is also the one behind the first, a lap back.
proof fn Story.is_due_a_lap_back(self, held: Plane, plane: Int, wave: Int, at: Int) {
  spec edge = @crystal.edge
  claim @is_due(held, plane + edge, wave + slabs.count(edge), at + edge)
    == @is_due(held, plane, wave, at)

  version = (visits_due(edge, wave, at, plane - 1), visits_due(edge, wave, at, plane))
  slabs.next_lap(edge, 0, plane)
  slabs.next_lap(edge, 0, plane - 1)
  cube.whole_laps(plane, 1, edge)
  if @fits(held, plane, version) { @fits_on_any_lap(held, plane, plane + edge, version) }
  if @fits(held, plane + edge, version) { @fits_on_any_lap(held, plane + edge, plane, version) }
}

spec fn is_same_or_lent(now: Plane, before: Plane) -> Bool { now == before or not now.has_sites() }

// Whether the waves are where they were, and nothing has happened to a plane but being lent.
spec fn Agenda.only_lends(self, after: Agenda) -> Bool {
  after.waves.edge == @waves.edge
    and after.lattice.size == @lattice.size
    and (every i in 0..=slabs.count(@waves.edge) { after.waves.position(i) == @waves.position(i) })
    and every i in 0..@lattice.size { is_same_or_lent(after.lattice[i], @lattice[i]) }
}

proof fn Story.lends(self, before: Agenda, after: Agenda) {
  require @has_agenda(before), before.only_lends(after)
  claim @has_agenda(after)
}

spec fn are_lent_from(held: [Plane], lattice: [Plane], edge: Edge, low: Int) -> Bool {
  lattice.size == edge
    and every i in 0..held.size { is_same_or_lent(held[i], lattice[wrapped(low + i, edge)]) }
}

proof fn Story.gives_a_job(self, agenda: Agenda, run: Run, job: Job) {
  spec edge = @crystal.edge

  require @has_agenda(agenda), agenda.waves.has_room_for(run), job.task == :visit(run)
  require job.held.size == run.end - run.start + 3,
    are_lent_from(job.held, agenda.lattice, edge, run.start - 1)

  claim @has_job(job, false)

  prove every i in 0..job.held.size {
    @is_due(job.held[i], run.start - 1 + i, run.wave, run.start)
  } by {
    plane = run.start - 1 + i

    // The first plane is behind the wave, and the rest are ahead of it.
    if i > 0 {
      @plane_is_due(agenda, run.wave, plane)
    } else if run.wave > 0 {
      @plane_is_due(agenda, run.wave - 1, plane)
    } else {
      last = slabs.count(edge) - 1
      agenda.waves.stay_in_line(last, last + 1)
      cube.whole_laps(plane, 1, edge)
      @is_due_a_lap_back(
        agenda.lattice[wrapped(plane, edge)],
        plane,
        -1,
        agenda.waves.position(last) - edge,
      )
    }
  }
}

// Whether the first `count` of a job's planes are back in their places, which start at `low`.
spec fn are_put_back(
  before: [Plane],
  after: [Plane],
  edge: Edge,
  held: [Plane],
  low: Int,
  count: Int,
) -> Bool {
  before.size == edge and after.size == edge and count <= held.size and every i in 0..edge {
    after[i]
      == if wrapped(i - low, edge) < count { held[wrapped(i - low, edge)] } else { before[i] }
  }
}

proof fn Story.takes_a_job_back(self, before: Agenda, after: Agenda, run: Run, held: [Plane]) {
  spec (edge, low) = (@crystal.edge, run.start - 1)

  require @has_agenda(before), before.waves.has_room_for(run), @has_run(held, run, run.end)
  require are_put_back(before.lattice, after.lattice, edge, held, low, held.size),
    after.waves.edge == edge
  require every i in 0..slabs.count(edge) {
    after.waves.position(i) == if i == run.wave { run.end } else { before.waves.position(i) }
  }

  claim @has_agenda(after)

  count = slabs.count(edge)
  prove every wave in 0..count {
    every plane in after.waves.position(wave)..after.waves.position(wave + 1) {
      @is_due(after.lattice[wrapped(plane, edge)], plane, wave, after.waves.position(wave))
    }
  } by {
    after.waves.stay_in_line(0, wave)
    after.waves.stay_in_line(wave + 1, count)
    before.waves.stay_in_line(0, run.wave)
    before.waves.stay_in_line(run.wave + 1, count)
    before.waves.stay_in_line(wave, wave + 1)
    if wave < run.wave { before.waves.stay_in_line(wave + 1, run.wave) }
    if wave > run.wave { before.waves.stay_in_line(run.wave + 1, wave) }
    cube.add_to_both(plane, wrapped(plane, edge), -low, edge)
    now = after.lattice[wrapped(plane, edge)]
    if 0 <= plane - low < held.size {
      prove now == held[plane - low]
      prove @is_due(now, plane, run.wave, run.end)
    } else if plane - low >= edge {
      prove run.wave == 0 and wave == count - 1 and now == held[plane - low - edge]
      prove @is_due(now, plane - edge, run.wave, run.end)
      @is_due_a_lap_back(now, plane - edge, -1, after.waves.position(wave) - edge)
    } else {
      prove now == before.lattice[wrapped(plane, edge)]
      @plane_is_due(before, wave, plane)
    }
  }
}

spec fn Story.has_all(self, agenda: Agenda, jobs: [Job]) -> Bool {
  @has_agenda(agenda) and every job in jobs { @has_job(job, true) }
}

// Two rounds make a longer run of sweeps.
proof fn rounds_add(
  plan: Course,
  crystal: Crystal,
  source: Choices,
  first: Int,
  done: Int,
  more: Int,
) {
  require done >= 0, more >= 0
  claim plan.after_sweeps(
    plan.after_sweeps(crystal, source, first, done),
    source,
    first + done,
    more,
  ) == plan.after_sweeps(crystal, source, first, done + more)

  if more > 0 { rounds_add(plan, crystal, source, first, done, more - 1) }
}

// Whether every story that one agenda fits goes on in the other.
spec fn Agenda.leads_to(self, after: Agenda, rule: Rule, first: Int) -> Bool {
  after.waves.edge == @waves.edge and after.waves.sweeps == @waves.sweeps and every story: Story {
    if story.follows(rule, @waves.edge, first) and story.has_agenda(self) {
      story.has_agenda(after)
    }
  }
}

proof fn Rule.takes_a_round(
  self,
  start: [Plane],
  before: Agenda,
  after: Agenda,
  first: Int,
  done: Int,
) {
  spec (edge, sweeps) = (before.waves.edge, before.waves.sweeps)

  require done >= 0,
    @leads_to(start, before.lattice, edge, first, done, 0),
    before.leads_to(after, self, first + done)
  require every i in 0..=slabs.count(edge) { before.waves.position(i) == slabs.bound(edge, i) + 1 }
  require every i in 0..=slabs.count(edge) {
    after.waves.position(i) == slabs.bound(edge, i + sweeps) + 1
  }

  require samples.is_whole(after.lattice, edge)

  claim @leads_to(start, after.lattice, edge, first, done + sweeps, 0)

  prove every sample in 0..64 {
    samples.crystal_of(after.lattice, edge, sample) == @course(sample)
      .after_sweeps(samples.crystal_of(start, edge, sample), @choices, first, done + sweeps)
  } by {
    story = Story {
      plan: @course(sample),
      crystal: samples.crystal_of(before.lattice, edge, sample),
      source: @choices,
      first: first + done,
    }

    samples.shows_its_crystal(before.lattice, edge, sample)
    story.begins(before)
    story.ends(after)
    rounds_add(
      @course(sample),
      samples.crystal_of(start, edge, sample),
      @choices,
      first,
      done,
      sweeps,
    )
  }
}
