// Prints and saves each stage as it ends, so a run that's stopped keeps those that it finished.
import ./csvs { Csv }
import ./experiment { Experiment, Reading, Setup }
import ./film { Film }
import ./folder { Entry, Folder }
import ./grid { Grid }
import ./picture_names { PictureNames }
import ./pictures { Sheet }
import ./report { show }
import ./schedule { Stage }
import ./scores { Score }

// What's reported of each stage. A film's results are in addition to its clumping.
pub type Subject = clumping | film(reach: Int)

pub type Recorder { outputs: Outputs, names: PictureNames }

// A folder's type has its number of CSVs, so a stage has to save just what the folder was created
// for. There's no folder without --out.
type Outputs = clumping(saved: Folder<1>?) | film(saved: Folder<2>?, reach: Int)

data Judgment { side_view: Sheet, samples: List<Score> }

// Takes the folder first, so that a run that's refused prints no heading.
pub fn Recorder.start(setup: Setup, subject: Subject, out: Path?, stage_count: Int) -> Recorder {
  outputs: Outputs = match subject {
    :clumping => {
      saved = create_folder(out, [csvs.clumping])
      show(report.heading(setup))
      :clumping(saved)
    }
    :film(reach) => {
      saved = create_folder(out, [csvs.clumping, csvs.film])
      show(report.film_heading(setup))
      :film(saved, reach)
    }
  }

  Recorder { outputs, names: PictureNames.new(stage_count) }
}

fn create_folder<n>(out: Path?, layouts: [Csv; n]) -> Folder<n>? { Folder.create(try out, layouts) }

// Records the stage that the experiment has just run.
pub fn Recorder.add(
  edit self,
  number: Int,
  stage: Stage,
  reading: Reading,
  experiment: Experiment,
) {
  match edit @outputs {
    :clumping(saved) => {
      show(report.row(reading))
      if edit saved is some(out) {
        out.add([clumping_entry(@names, number, stage, reading, experiment)])
      }
    }
    :film(saved, reach) => {
      judgment = judge(experiment, reach)
      show(report.film_row(reading, judgment.samples))
      if edit saved is some(out) {
        out.add([
          clumping_entry(@names, number, stage, reading, experiment),
          film_entry(@names, number, stage, judgment),
        ])
      }
    }
  }
}

// The side view comes first, since scoring uses the film up. Without `inline`, the search for live
// atoms compiles to about 3% more instructions.
inline fn judge(experiment: Experiment, reach: Int) -> Judgment {
  film = Film.new(Grid.of(experiment.lattice))
  side_view = Sheet.side_view(film)
  Judgment { side_view, samples: scores.measure(film, experiment.setup, reach) }
}

fn clumping_entry(
  names: PictureNames,
  number: Int,
  stage: Stage,
  reading: Reading,
  experiment: Experiment,
) -> Entry {
  Entry {
    picture_name: names.slices(number, stage.temperature),
    picture: Sheet.of(experiment.lattice),
    rows: csvs.clumping_row(number, stage, reading),
  }
}

fn film_entry(names: PictureNames, number: Int, stage: Stage, take judgment: Judgment) -> Entry {
  Entry {
    picture_name: names.side_view(number, stage.temperature),
    picture: take judgment.side_view,
    rows: csvs.film_rows(number, stage, judgment.samples),
  }
}
