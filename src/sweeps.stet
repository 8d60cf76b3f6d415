// Sweeps a lattice's planes, on as many cores as it has slabs.
part proofs/agenda, proofs/stories, proofs/sweeps

import parallel
import splitmix
import ./choices { Choices }
import ./course { Course }
import ./cube { wrapped }
import ./plain { Crystal }
import ./physics { Chances, Edge }
import ./planes { Plane, View, wrap }
import ./samples
import ./slabs
import ./swaps { SlicedChances }
import ./waves { Run, Task, Waves, reach_ahead, reach_back }

// Only tests change these. A stage of more than `max_round` sweeps is done in several rounds, so
// that a wave's position can't overflow.
pub data Sharing { max_round: Round = 1 << 30, pace: Pace = :cores }
type Round = Int where 0 < it <= 1 << 30

// A script stands in for the cores. It can start and finish jobs in any order that they could.
pub type Pace = cores | scripted(List<Move>)
pub type Move = start | finish(u8)

// Whether the claims about sweeps apply. Stet has no claims about `parallel.work_through`, so where
// cores share a lattice, they're proved of `Agenda.act_out` in its place, for every script.
pub spec fn Sharing.is_proved(self, edge: Edge) -> Bool {
  slabs.count(edge) == 1 or @pace is :scripted(_)
}

// Makes `count` sweeps, of which the first is numbered `first`.
pub fn run(
  edit lattice: List<Plane>,
  chances: Chances,
  choices: Choices,
  first: Int,
  count: Int,
  sharing: Sharing = Sharing {},
) {
  require count >= 0
  spec size = (old lattice).size
  claim if 3 <= size <= 1024 and samples.is_whole(old lattice, size) {
    samples.is_whole(lattice, size)
  }

  claim if 3 <= size <= 1024 and sharing.is_proved(size) and samples.is_whole(old lattice, size) {
    every sample in 0..64 {
      samples.crystal_of(lattice, size, sample) == Course { chances, sample }.after_sweeps(
        samples.crystal_of(old lattice, size, sample),
        choices,
        first,
        count,
      )
    }
  }

  edge = Edge(lattice.size)
  rule = Rule { chances: SlicedChances.new(chances), choices }
  if slabs.count(edge) == 1 {
    rule.sweep_in_order(edit lattice, edge, first, count)
    return
  }

  spec is_whole = samples.is_whole(lattice, edge)
  var done = 0
  while done < count {
    invariant 0 <= done <= count, not is_whole or samples.is_whole(lattice, edge)
    invariant if is_whole and sharing.pace is :scripted(_) {
      rule.leads_to(old lattice, lattice, edge, first, done, 0)
    }

    sweeps = min(count - done, sharing.max_round)
    agenda = Agenda { lattice: replace(edit lattice, []), waves: Waves.new(edge, sweeps) }

    spec start = agenda
    finished = match sharing.pace {
      :cores => agenda.share_out(rule, first + done)
      :scripted(moves) => agenda.act_out(moves, rule, first + done)
    }

    spec end = finished
    lattice = finished.into_lattice(edge)
    proof if is_whole and sharing.pace is :scripted(_) {
      rule.takes_a_round(old lattice, start, end, first, done)
    }

    done += sweeps
  }
}

type Rule { chances: SlicedChances, choices: Choices }

fn Rule.sweep_in_order(self, edit lattice: [Plane], edge: Edge, first: Int, count: Int) {
  spec is_whole = samples.is_whole(old lattice, edge)
  proved require count >= 0
  claim if is_whole { @leads_to(old lattice, lattice, edge, first, count, 0) }

  order = slabs.plane_order(edge)
  for sweep in 0..count {
    invariant if is_whole { @leads_to(old lattice, lattice, edge, first, sweep, 0) }

    for turn, plane in order {
      invariant if is_whole { @leads_to(old lattice, lattice, edge, first, sweep, turn) }

      spec before = lattice
      @visit(edit lattice, plane, first + sweep, plane)
      proof if is_whole {
        @takes_a_turn(old lattice, before, lattice, edge, first, sweep, turn)
      }
    }
  }
}

// Visits `plane`, which is at `index` in `held`. That wraps around if it's the whole lattice.
fn Rule.visit(self, edit held: [Plane], index: Int, sweep: Int, plane: Int) {
  claim @has_visited(old held, held, index, sweep, plane)

  following = wrap(index + 1, held.size)
  var here = held[index].lend(), next = held[following].lend()
  planes.visit(
    held[wrap(index - 1, held.size)],
    edit here,
    edit next,
    held[wrap(index + 2, held.size)],
    @chances,
    @choices.for_line(sweep, plane, 0, :x),
  )
  held[index] = here
  held[following] = next
}

type Agenda { lattice: List<Plane>, waves: Waves }

fn Agenda.share_out(take self, rule: Rule, first_sweep: Int) -> Agenda {
  edge = @waves.edge
  parallel.work_through(
    self,
    at_once: slabs.count(edge),
    next: (edit agenda) => agenda.next(),
    run: (take job) => job.run(rule, edge, first_sweep),
    finish: (edit agenda, take job) => agenda.finish(job),
  )
}

// Does what `parallel.work_through` says it does, in the script's order. A job shares nothing, so
// it makes no difference when it runs. Once the script ends, the jobs go one at a time.
fn Agenda.act_out(take self, moves: [Move], rule: Rule, first_sweep: Int) -> Agenda {
  spec edge = (old self).waves.edge
  proved require @waves.running == 0, @waves.pausing == 0
  claim (old self).leads_to(result, rule, first_sweep), result.waves.are_finished()

  var under_way = List<Job>(), step = 0
  loop {
    invariant @waves.running + @waves.pausing == under_way.size
    invariant every story: Story {
      if story.follows(rule, edge, first_sweep) and story.has_agenda(old self) {
        story.has_all(self, under_way)
      }
    }

    move = moves.get(step) else :finish(0)
    step += 1
    if move is :finish(which) and not under_way.is_empty() {
      @finish(under_way.swap_remove(Int(which) % under_way.size))
    } else if @next() is some(job) {
      under_way.push(job.run(rule, @waves.edge, first_sweep))
    } else if under_way.is_empty() {
      return self
    }
  }
}

fn Agenda.into_lattice(take self, edge: Edge) -> List<Plane> {
  claim samples.is_whole(result, edge), result == @lattice, @waves.are_finished()

  is_whole =
    @lattice.size == edge and @lattice.all(plane => plane.edge == edge and plane.has_sites())
  if not (is_whole and @waves.are_finished()) { panic("a job was lost") }
  take @lattice
}

// A job owns the planes that it reaches, until it's finished. A pause only stirs `scrap`.
type Job { task: Task, held: List<Plane> = [], scrap: u64 = 1 }

fn Agenda.next(edit self) -> Job? {
  claim @waves.edge == old @waves.edge, @waves.sweeps == old @waves.sweeps
  claim @waves.running + @waves.pausing
    == old @waves.running + old @waves.pausing + Int(result is not none)
  claim if result is none and @waves.running == 0 { @waves.are_finished() }
  claim every story: Story {
    if story.has_agenda(old self) {
      story.has_agenda(self)
        and (result is none or (result is some(job) and story.has_job(job, false)))
    }
  }

  next = @waves.next()
  held = if next is some(:visit(visits)) { @lend(visits) } else { List<Plane>() }
  prove every story: Story {
    if story.has_agenda(old self) { story.has_agenda(self) }
  } by {
    story.lends(old self, self)
  }

  job = Job { task: try next, held }
  prove every story: Story {
    if story.has_agenda(old self) { story.has_job(job, false) }
  } by {
    if job.task is :visit(visits) { story.gives_a_job(old self, visits, job) }
  }

  job
}

fn Agenda.lend(edit self, run: Run) -> List<Plane> {
  spec low = run.start - reach_back
  proved require 0 < run.start < run.end
  claim (old self).only_lends(self), @waves == old @waves, result.size == run.end - run.start + 3
  claim if @lattice.size == @waves.edge { are_lent_from(result, old @lattice, @waves.edge, low) }

  var held = List<Plane>()
  for plane in run.start - reach_back..run.end + reach_ahead {
    held.push(@lattice[plane % @waves.edge].lend())
  }

  held
}

// About two microseconds.
const pause_steps = 300

fn Job.run(take self, rule: Rule, edge: Edge, first_sweep: Int) -> Job {
  claim every story: Story {
    if story.follows(rule, edge, first_sweep) and story.has_job(old self, false) {
      story.has_job(result, true)
    }
  }

  match @task {
    :visit(visits) => rule.visit_run(edit @held, visits, edge, first_sweep)
    :pause => for _ in 0..pause_steps { @scrap = splitmix.mix(@scrap) }
  }

  self
}

fn Rule.visit_run(self, edit held: [Plane], run: Run, edge: Edge, first_sweep: Int) {
  spec low = run.start - reach_back
  require 0 < run.start < run.end
  claim held.size == (old held).size
  claim every story: Story {
    if story.starts_run(self, old held, run, edge, first_sweep) {
      story.holds(held, low, run.wave, run.end)
    }
  }

  for plane in run.start..run.end {
    spec before = held
    @visit(
      edit held,
      plane - run.start + reach_back,
      first_sweep + run.sweep(edge, plane),
      plane % edge,
    )
    prove plane % edge == wrapped(plane, edge)
    prove every story: Story {
      if story.starts_run(self, old held, run, edge, first_sweep) {
        story.holds(held, low, run.wave, plane + 1)
      }
    } by {
      story.takes_a_visit(self, before, held, low, run.wave, plane)
    }
  }
}

fn Agenda.finish(edit self, take job: Job) {
  claim @waves.edge == old @waves.edge, @waves.sweeps == old @waves.sweeps
  claim @waves.running + @waves.pausing == old @waves.running + old @waves.pausing - 1
  claim every story: Story {
    if story.has_agenda(old self) and story.has_job(old job, true) { story.has_agenda(self) }
  }

  spec (task, held) = (job.task, job.held)
  @waves.finish(job.task)
  if job.task is :visit(visits) {
    put_back(edit @lattice, @waves.edge, take job.held, visits.start - reach_back)
  }

  prove every story: Story {
    if story.has_agenda(old self) and story.has_job(old job, true) { story.has_agenda(self) }
  } by {
    if task is :visit(visits) {
      (old @waves).stay_in_line(0, visits.wave)
      (old @waves).stay_in_line(visits.wave + 1, slabs.count(@waves.edge))
      story.takes_a_job_back(old self, self, visits, held)
    }
  }
}

fn put_back(edit lattice: [Plane], edge: Edge, take held: List<Plane>, low: Int) {
  spec fits = low >= 0 and (old held).size <= edge and (old lattice).size == edge
  claim if fits {
    are_put_back(old lattice, lattice, edge, old held, low, (old held).size)
  }

  for i, plane in take held {
    invariant if fits { are_put_back(old lattice, lattice, edge, old held, low, i) }

    lattice[(low + i) % edge] = plane
  }
}
