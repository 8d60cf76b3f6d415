import big
import cli
import io
import ./crossing { Threshold }
import ./experiment { Setup }
import ./physics { Attraction, Edge, Sample }
import ./pictures { Gallery }
import ./recorder { Recorder, Subject }
import ./report { show }
import ./schedule { Schedule, Sweeps }
import ./separation { Criterion, Search }
import ./trial { Trial }

const default_reach = 5

// Judging a film takes several times the lattice's memory.
const max_film_size = 512

type Fraction = F64 where 0.0 < it < 1.0, "has to be between 0 and 1"

// Cools 64 samples of a two-ingredient crystal, and reports how much they clump.
data Options {
  size: Edge = 32,              // sites along each edge of the cube
  fraction: Fraction = 0.5,     // the share of the sites that hold B
  attraction: Attraction = 12,  // how far a like pair's energy is below an unlike pair's
  // kelvins, as T or FROM:TO:STEP, with commas between them. @N after one sets its sweeps
  schedule: Text = "500:100:20",
  sweeps: Sweeps = 500,  // sweeps at each temperature
  seed: u64 = 1,         // chooses the random numbers
  sample: Sample = 0,    // the sample to draw, from 0 to 63
  // report where clumping first rises to X, not where it rises fastest. X is above 0 and below 1,
  // with at most three decimals
  threshold: Threshold?,
  compare: Bool,    // check that sample against the plain version, and time both
  film: Bool,       // judge each sample as a solar cell film, at sizes up to 512
  reach: big.Nat?,  // with --film, the most steps from a usable atom to a junction (5 by default)
  out: cli.File?,   // a folder for a CSV of the readings, and a PNG of all 64 slices at each stage
}
  where film or reach is none, "--reach has no effect without --film",
    not film or size <= max_film_size, "--film needs too much memory above --size 512"

Options is cli.Cli {
  attraction as "--attraction MEV",
  schedule as "--schedule LIST",
  threshold as "--threshold X",
  reach as "--reach STEPS",
  out as "--out DIR"
}

fn read_setup(options: Options) -> Setup {
  sites = options.size * options.size * options.size
  b_count = (options.fraction * F64(sites)).round().to_int() else panic("a fraction is below 1")
  if b_count == 0 or b_count == sites {
    fail cli.invalid("alloys", "--fraction leaves no atoms of one ingredient at this --size")
  }

  Setup { edge: options.size, b_count, attraction: options.attraction, seed: options.seed }
}

fn read_schedule(options: Options) -> Schedule {
  Schedule.parse(options.schedule) catch e {
    fail match e {
      schedule.InvalidPart(part) => cli.invalid(
        "alloys",
        "the part {part.text} of --schedule isn't like 300, 500:100:20 or 300@1000. A temperature is from 0 to 1000000, with up to three decimals, and a step is above 0",
      )
      schedule.SplitNumber(part) => cli.invalid(
        "alloys",
        "the part {part.text} of --schedule begins with 0 and another digit. Numbers are written without commas, as in 1000",
      )
    }
  }
}

fn read_criterion(options: Options) -> Criterion {
  if options.threshold is some(threshold) { return :reaching(threshold) }
  :fastest_rise(physics.critical_temperature(options.attraction))
}

fn read_subject(options: Options) -> Subject {
  if not options.film { return :clumping }
  steps = options.reach else return :film(default_reach)

  // No film has a way as long as the largest Int, so a greater reach gives the same results.
  :film(steps.decimal().to_int() else Int.max_value())
}

fn cool(options: Options, setup: Setup, stages: Schedule) {
  stage_count = stages.stage_count()
  var recorder = Recorder.start(setup, read_subject(options), options.out?.path(), stage_count)
  var trial = Trial.new(setup, compared: if options.compare { options.sample } else { none })
  var search = Search.new(read_criterion(options))
  var gallery = Gallery.new(options.sample, stage_count)

  stages.each_stage(options.sweeps, (number, stage) => {
    reading = trial.run(stage)
    recorder.add(number, stage, reading, trial.experiment)
    search.add(stage, reading)
    gallery.add(number, stage.temperature, trial.experiment.lattice)
    trial.compare(stage)
  })

  show("\n{gallery.draw(setup.edge)}")
  show("\n{report.conclusion(setup, search.finding())}")
  if options.compare {
    show("\nSample {options.sample} matched the plain version at every site, after every stage.")
  }

  // Times go to standard error, so that the same options always print the same output.
  for line in trial.speeds() { io.print_error(line) }
}

fn main() -> u8 {
  options = cli.read<Options>("alloys") catch e { return cli.report(e) }
  setup = read_setup(options) catch e { return cli.report(e) }
  stages = read_schedule(options) catch e { return cli.report(e) }
  cool(options, setup, stages) catch e { return io.report(1, "alloys: {e}") }
  0
}
