import random
import ./mixing

// Makes five sweeps, of which the first is numbered 7.
fn swept(edge: Edge, sharing: Sharing) -> List<Plane> {
  var lattice = mixing.mixed_planes(edge, edge * edge * edge / 2, 1)
  run(edit lattice, Chances.new(12, 400), Choices.new(1, edge), 7, 5, sharing)
  lattice
}

fn swept_in_order(edge: Edge) -> List<Plane> {
  var lattice = mixing.mixed_planes(edge, edge * edge * edge / 2, 1)
  rule = Rule { chances: SlicedChances.new(Chances.new(12, 400)), choices: Choices.new(1, edge) }
  rule.sweep_in_order(edit lattice, edge, 7, 5)
  lattice
}

test "a stage that takes several rounds goes on where each left off" {
  expect swept(17, Sharing { max_round: each(1, 2, 5) }) == swept_in_order(17)
}

// A test's cores finish each job before they take the next, so only a script makes jobs overlap.
test "jobs that overlap give the results of one core" (seed: u32) {
  var rng = random.new(seed)
  moves =
    List.filled_by(200, _ => if rng.chance(0.55) { Move.start } else { :finish(u8(rng.below(4))) })
  expect swept(25, Sharing { max_round: 3, pace: :scripted(moves) }) == swept_in_order(25)
}
