import ./experiment { Setup }

const setup = Setup { edge: 5, b_count: 50, attraction: 12, seed: 3 }

test "the plain version follows an experiment through several stages" {
  var experiment = Experiment.new(setup)
  var comparison = Comparison.new(experiment, 17)
  for stage in [Stage { temperature: 400, sweeps: 3 }, Stage { temperature: 0, sweeps: 2 }] {
    experiment.run(stage)
    expect comparison.follow(experiment, stage)
  }
}

test "a difference is noticed" {
  var experiment = Experiment.new(setup)
  var comparison = Comparison.new(experiment, 17)
  experiment.run(Stage { temperature: 400, sweeps: 3 })
  expect not comparison.follow(experiment, Stage { temperature: 380, sweeps: 3 })
}
