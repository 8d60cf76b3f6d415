import random

// Plays several cores that finish their tasks in a random order. Returns each visit's sweep and
// plane, in the order they ended.
fn play(edge: Edge, sweeps: Int, cores: Int, seed: u32) -> List<(Int, Int)> {
  var waves = Waves.new(edge, sweeps), rng = random.new(seed)
  var under_way = List<Task>(), is_held = List.filled(edge, false), visits = List<(Int, Int)>()
  loop {
    while under_way.size < cores and waves.next() is some(task) {
      under_way.push(task)
      :visit(run) = task else continue
      for plane in run.start - 1..run.end + 2 {
        expect not replace(edit is_held[plane % edge], true)
      }
    }

    if under_way.is_empty() { return visits }

    task = under_way.swap_remove(rng.below(under_way.size))
    waves.finish(task)
    :visit(run) = task else continue
    for plane in run.start - 1..run.end + 2 { is_held[plane % edge] = false }
    for plane in run.start..run.end { visits.push((run.sweep(edge, plane), plane % edge)) }
  }
}

// Each visit has to find the planes near it just as it would on a single core.
fn expect_slab_order(edge: Edge, sweeps: Int, cores: Int, seed: u32) {
  var turn = List.filled(edge, 0), done = List.filled(edge, 0)
  for i, plane in slabs.plane_order(edge) { turn[plane] = i }
  for (sweep, plane) in play(edge, sweeps, cores, seed) {
    for offset in -2..=2 {
      near = (plane + offset).floor_mod(edge)
      expect done[near] == sweep + Int(turn[near] < turn[plane])
    }

    done[plane] += 1
  }

  expect done.all(count => count == sweeps)
}

type SharedEdge = Int where 16 <= it <= 1024
type FewSweeps = Int where 0 <= it <= 9

test "at any pace, cores share no plane and keep the order of the slabs" (
  edge: SharedEdge,
  sweeps: FewSweeps,
  more_cores: u8,
  seed: u32,
) {
  expect_slab_order(edge, sweeps, 1 + Int(more_cores), seed)
}

test "slabs of every thickness keep their order over several laps" {
  edge = each(16..=48)
  expect_slab_order(edge, 13, each(1, 4), u32(edge))
}

test "a core stops pausing if the one that it waits for is stuck" {
  var waves = Waves.new(16, 10), tasks = 0
  _ = waves.next()
  while waves.next() is some(task) {
    waves.finish(task)
    tasks += 1
  }

  expect max_pauses < tasks < max_pauses + 16
}

test "the waves aren't finished until the last run is" {
  var waves = Waves.new(each(16, 25), 2)
  while waves.next() is some(task) {
    expect not waves.are_finished()
    :visit(run) = task else panic("a lone core never pauses")
    expect waves.has_under_way(run)
    waves.finish(task)
    expect not waves.has_under_way(run)
  }

  expect waves.are_finished()
}
