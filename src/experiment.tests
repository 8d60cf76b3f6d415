fn reading_after(setup: Setup, stages: [Stage]) -> Reading {
  var experiment = Experiment.new(setup)
  for stage in stages { experiment.run(stage) }
  experiment.measure(0)
}

test "the mean and its error" {
  reading = Reading { temperature: 0, clumping: List.filled_by(64, i => F64(i % 2)) }
  expect reading.mean() == 0.5 and reading.error().to_fixed(5) == "0.06299"
}

test "a random mix has no clumping, and gains none without attraction" {
  setup = Setup { edge: 5, b_count: each(10, 62, 100), attraction: 0, seed: 1 }
  reading = reading_after(setup, [Stage { temperature: 0, sweeps: each(0, 20) }])
  expect reading.mean().abs() < 4.0 * reading.error()
}

// A pair has 10 unlike bonds, where two atoms at random among 27 have 12 - 2 * 6 / 26.
test "two atoms find each other at zero temperature" {
  setup = Setup { edge: 3, b_count: 2, attraction: 12, seed: 1 }
  reading = reading_after(setup, [Stage { temperature: 0, sweeps: 100 }])
  expect reading.clumping.all(value => value.to_fixed(4) == "0.1333")
}

// For an even mix, the Ising model's series is v + 4v^3 + 44v^5, with v = tanh(attraction / 2kT).
// Holding the proportions fixed takes off about 0.001 at this size.
test "a warm crystal agrees with the high-temperature series" {
  setup = Setup { edge: 12, b_count: 864, attraction: 12, seed: 1 }
  reading = reading_after(setup, [Stage { temperature: 600, sweeps: 30 }])
  expect (reading.mean() - 0.1226).abs() < 4.0 * reading.error() and reading.error() < 0.003
}

test "a stage that's cut in two doesn't repeat its random numbers" {
  setup = Setup { edge: 4, b_count: 30, attraction: 12, seed: 1 }
  expect reading_after(setup, [Stage { temperature: 400, sweeps: 2 }; 2])
    == reading_after(setup, [Stage { temperature: 400, sweeps: 4 }])
}

// If samples shared their luck, the means would scatter more widely than their errors say. With 60
// seeds, the ratio has a standard deviation of 0.09.
test "the error is the scatter that other seeds really give" {
  readings = List.filled_by(60, seed => {
    setup = Setup { edge: 4, b_count: 32, attraction: 12, seed: u64(seed) }
    reading_after(setup, [Stage { temperature: 300, sweeps: 20 }])
  })

  mean = readings.sum(reading => reading.mean()) / 60.0
  scatter = (readings.sum(reading => (reading.mean() - mean).powi(2)) / 59.0).sqrt()
  expect 0.7 < scatter / (readings.sum(reading => reading.error()) / 60.0) < 1.3
}
