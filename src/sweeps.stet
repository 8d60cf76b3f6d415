// Sweeps a lattice's planes, on as many cores as it has slabs.
part proofs/sweeps

import parallel
import splitmix
import ./choices { Choices }
import ./course { Course }
import ./physics { Chances, Edge }
import ./planes { Plane, View, wrap }
import ./samples
import ./slabs
import ./swaps { SlicedChances }
import ./waves { Task, Waves, reach_ahead, reach_back }

// Only tests change these. A stage of more than `max_round` sweeps is done in several rounds, so
// that a wave's position can't overflow.
pub data Sharing { max_round: Round = 1 << 30, pace: Pace = :cores }
type Round = Int where 0 < it <= 1 << 30

// A script stands in for the cores. It can start and finish jobs in any order that they could.
pub type Pace = cores | scripted(List<Move>)
pub type Move = start | finish(u8)

// Makes `count` sweeps, of which the first is numbered `first`.
pub fn run(
  edit lattice: List<Plane>,
  chances: Chances,
  choices: Choices,
  first: Int,
  count: Int,
  sharing: Sharing = Sharing {},
) {
  require count >= 0
  spec size = (old lattice).size
  claim if 3 <= size < 16 and samples.is_whole(old lattice, size) {
    every sample in 0..64 {
      samples.crystal_of(lattice, size, sample) == Course { chances, sample }.after_sweeps(
        samples.crystal_of(old lattice, size, sample),
        choices,
        first,
        count,
      )
    }
  }

  edge = Edge(lattice.size)
  rule = Rule { chances: SlicedChances.new(chances), choices }
  if slabs.count(edge) == 1 {
    rule.sweep_in_order(edit lattice, edge, first, count)
    return
  }

  for done in 0..count by sharing.max_round {
    agenda = Agenda {
      lattice: replace(edit lattice, []),
      waves: Waves.new(edge, min(count - done, sharing.max_round)),
    }

    finished = match sharing.pace {
      :cores => agenda.share_out(rule, first + done)
      :scripted(moves) => agenda.act_out(moves, rule, first + done)
    }

    lattice = finished.into_lattice()
  }
}

type Rule { chances: SlicedChances, choices: Choices }

fn Rule.sweep_in_order(self, edit lattice: [Plane], edge: Edge, first: Int, count: Int) {
  spec is_whole = samples.is_whole(old lattice, edge)
  proved require count >= 0
  claim if is_whole { @leads_to(old lattice, lattice, edge, first, count, 0) }

  order = slabs.plane_order(edge)
  for sweep in 0..count {
    invariant if is_whole { @leads_to(old lattice, lattice, edge, first, sweep, 0) }

    for turn, plane in order {
      invariant if is_whole { @leads_to(old lattice, lattice, edge, first, sweep, turn) }

      spec before = lattice
      @visit(edit lattice, plane, first + sweep, plane)
      proof if is_whole {
        @takes_a_turn(old lattice, before, lattice, edge, first, sweep, turn)
      }
    }
  }
}

// Visits `plane`, which is at `index` in `held`. That wraps around if it's the whole lattice.
fn Rule.visit(self, edit held: [Plane], index: Int, sweep: Int, plane: Int) {
  claim @has_visited(old held, held, index, sweep, plane)

  following = wrap(index + 1, held.size)
  var here = held[index].lend(), next = held[following].lend()
  planes.visit(
    held[wrap(index - 1, held.size)],
    edit here,
    edit next,
    held[wrap(index + 2, held.size)],
    @chances,
    @choices.for_line(sweep, plane, 0, :x),
  )
  held[index] = here
  held[following] = next
}

type Agenda { lattice: List<Plane>, waves: Waves }

fn Agenda.share_out(take self, rule: Rule, first_sweep: Int) -> Agenda {
  edge = @waves.edge
  parallel.work_through(
    self,
    at_once: slabs.count(edge),
    next: (edit agenda) => agenda.next(),
    run: (take job) => job.run(rule, edge, first_sweep),
    finish: (edit agenda, take job) => agenda.finish(job),
  )
}

// Does what `parallel.work_through` says it does, in the script's order. A job shares nothing, so
// it makes no difference when it runs. Once the script ends, the jobs go one at a time.
fn Agenda.act_out(take self, moves: [Move], rule: Rule, first_sweep: Int) -> Agenda {
  var under_way = List<Job>(), step = 0
  loop {
    move = moves.get(step) else :finish(0)
    step += 1
    if move is :finish(which) and not under_way.is_empty() {
      @finish(under_way.swap_remove(Int(which) % under_way.size))
    } else if @next() is some(job) {
      under_way.push(job.run(rule, @waves.edge, first_sweep))
    } else if under_way.is_empty() {
      return self
    }
  }
}

fn Agenda.into_lattice(take self) -> List<Plane> {
  claim samples.is_whole(result, @waves.edge), result == @lattice, @waves.are_finished()

  edge = @waves.edge
  is_whole =
    @lattice.size == edge and @lattice.all(plane => plane.edge == edge and plane.has_sites())
  if not (is_whole and @waves.are_finished()) { panic("a job was lost") }
  take @lattice
}

// A job owns the planes that it reaches, until it's finished. A pause only stirs `scrap`.
type Job { task: Task, held: List<Plane> = [], scrap: u64 = 1 }

fn Agenda.next(edit self) -> Job? {
  task = try @waves.next()
  var job = Job { task }
  if task is :visit(visits) {
    edge = @lattice.size
    for plane in visits.start - reach_back..visits.end + reach_ahead {
      job.held.push(@lattice[plane % edge].lend())
    }
  }

  job
}

// About two microseconds.
const pause_steps = 300

fn Job.run(take self, rule: Rule, edge: Edge, first_sweep: Int) -> Job {
  match @task {
    :visit(visits) => for plane in visits.start..visits.end {
      index = plane - visits.start + reach_back
      rule.visit(edit @held, index, first_sweep + visits.sweep(edge, plane), plane % edge)
    }
    :pause => for _ in 0..pause_steps { @scrap = splitmix.mix(@scrap) }
  }

  self
}

fn Agenda.finish(edit self, take job: Job) {
  @waves.finish(job.task)
  :visit(visits) = job.task else return
  edge = @lattice.size
  for i, plane in take job.held { @lattice[(visits.start - reach_back + i) % edge] = plane }
}
