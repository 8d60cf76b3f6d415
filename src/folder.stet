// Saves a run's results as it goes, so that a run that's stopped keeps the stages that it finished.
import io
import ./experiment { Reading }
import ./lattice { Lattice }
import ./physics { Thousandths, sample_count }
import ./pictures { Sheet }
import ./report
import ./schedule { Stage }
import ./scores { Score }

pub type Folder { path: Path, stage_count: Int, stages_saved: Int = 0 }

// Fails if the folder has any of an earlier run's results, which may have taken hours.
pub fn Folder.create(path: Path, stage_count: Int, has_film: Bool = false) -> Folder {
  samples = List.filled_by(sample_count, sample => "sample_{sample}").join(",")
  io.make_folders(path)
  for name in io.list_names(path) {
    if is_picture_name(name) or is_side_view_name(name) or name == "film.csv" {
      fail io.error("{path}/{name}", :exists)
    }
  }

  io.save_new("{path}/clumping.csv", "stage,kelvin,sweeps,clumping,error,{samples}\n")
  if has_film {
    io.save_new(
      "{path}/film.csv",
      "stage,kelvin,sample,width,capped,a_path,b_path,a_live,b_live,usable\n",
    )
  }

  Folder { path, stage_count }
}

pub fn Folder.add(edit self, stage: Stage, reading: Reading, lattice: Lattice) {
  number = @stages_saved + 1
  kelvins = report.short(stage.temperature)
  name = picture_name(number, "{@stage_count}".size, stage.temperature)
  io.save_with("{@path}/{name}", add => Sheet.of(lattice).write(add))

  values =
    ([reading.mean(), reading.error()] + reading.clumping).map(value => report.fixed(value, 8))
  io.append_lines("{@path}/clumping.csv", "{number},{kelvins},{stage.sweeps},{values.join(",")}\n")
  @stages_saved = number
}

// Saves how the stage that was last added would work as a film.
pub fn Folder.add_film(self, stage: Stage, side_view: Sheet, samples: [Score]) {
  require @stages_saved > 0

  name = picture_name(@stages_saved, "{@stage_count}".size, stage.temperature)
  io.save_with("{@path}/side-{name}", add => side_view.write(add))

  var rows = ""
  for sample, score in samples {
    flags = [score.width.is_capped, score.has_a_path, score.has_b_path].map(flag => "{Int(flag)}")
    shares = [score.a_live, score.b_live, score.usable].map(share => report.fixed(share, 8))
    cells = [report.fixed(score.width.sites, 8)] + flags + shares
    rows.add("{@stages_saved},{report.short(stage.temperature)},{sample},{cells.join(",")}\n")
  }

  io.append_lines("{@path}/film.csv", rows)
}

// `width` is the length of the run's last stage number, so that its pictures sort by name.
fn picture_name(stage_number: Int, width: Int, temperature: Thousandths) -> Text {
  "{stage_number.zero_pad(max(width, 3))}-{report.short(temperature)}K.png"
}

// The run that saved it may have had any number of stages.
fn is_picture_name(name: Str) -> Bool {
  (digits, some(kelvins)) = name.trim_suffix("K.png").cut('-') else return false
  digits.to_int() is some(number)
    and Thousandths.read(kelvins) is some(temperature)
    and name == picture_name(number, digits.size, temperature)
}

// The added zeros let a number of one or two digits count too.
fn is_side_view_name(name: Str) -> Bool {
  name.strip_prefix("side-") is some(picture) and is_picture_name("00{picture}")
}
