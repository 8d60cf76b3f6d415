// Saves a run's results as it goes, so that a run that's stopped keeps the stages that it finished.
import io
import ./experiment { Reading }
import ./lattice { Lattice }
import ./numerals
import ./own_csv { OwnCsv }
import ./physics { Thousandths, sample_count }
import ./pictures { Sheet }
import ./schedule { Stage }
import ./scores { Score }

// A picture has this name until it's whole.
const draft = ".picture.saving~"

// The folder is held open, so it's the same one whatever becomes of its name. It's this run's for
// as long as this run's CSVs are in it. A run locks it from looking at its files until it has added
// one, so that another run can't take it over in between.
pub type Folder {
  place: io.Folder,
  clumping: OwnCsv,
  film: OwnCsv?,
  stage_count: Int,
  stages_saved: Int = 0,
}

// Fails if the folder has any of an earlier run's results, which may have taken hours.
pub fn Folder.create(path: Path, stage_count: Int, has_film: Bool = false) -> Folder {
  place = io.Folder.open_or_create(path)
  refuse_results(place)  // This spares waiting for the lock of a run that's suspended.
  _lock = place.lock()
  refuse_results(place)
  place.remove(draft)  // A run that was killed may have left one.

  samples = List.filled_by(sample_count, sample => "sample_{sample}").join(",")
  clumping = OwnCsv.create(place, "clumping.csv", "stage,kelvin,sweeps,clumping,error,{samples}\n")
  film: OwnCsv? = if has_film {
    OwnCsv.create(
      place,
      "film.csv",
      "stage,kelvin,sample,width,capped,a_path,b_path,a_live,b_live,usable\n",
    )
  } else {
    none
  }

  Folder { place, clumping, film, stage_count }
}

fn refuse_results(place: io.Folder) {
  for name in place.list_names() {
    if is_picture_name(name) or is_side_view_name(name) or name is "clumping.csv" | "film.csv" {
      fail place.error(name, :exists)
    }
  }
}

pub fn Folder.add(edit self, stage: Stage, reading: Reading, lattice: Lattice) {
  number = @stages_saved + 1
  kelvins = numerals.short(stage.temperature)
  name = picture_name(number, "{@stage_count}".size, stage.temperature)
  @save_picture(name, Sheet.of(lattice))

  values =
    ([reading.mean(), reading.error()] + reading.clumping).map(value => numerals.fixed(value, 8))
  @clumping.add(@place, "{number},{kelvins},{stage.sweeps},{values.join(",")}\n")
  @stages_saved = number
}

// Saves how the stage that was last added would work as a film.
pub fn Folder.add_film(edit self, stage: Stage, side_view: Sheet, samples: [Score]) {
  require @stages_saved > 0

  name = picture_name(@stages_saved, "{@stage_count}".size, stage.temperature)
  @save_picture("side-{name}", side_view)

  var rows = ""
  for sample, score in samples {
    flags = [score.width.is_capped, score.has_a_path, score.has_b_path].map(flag => "{Int(flag)}")
    shares = [score.a_live, score.b_live, score.usable].map(share => numerals.fixed(share, 8))
    cells = [numerals.fixed(score.width.sites, 8)] + flags + shares
    rows.add("{@stages_saved},{numerals.short(stage.temperature)},{sample},{cells.join(",")}\n")
  }

  edit film = @film else panic("the folder was created for a film")
  film.add(@place, rows)
}

fn Folder.save_picture(self, name: Str, sheet: Sheet) {
  _lock = @place.lock()
  @check_is_ours()
  @place.stage_with(name, at: draft, add => sheet.write(add))

  // Writing takes a while, and someone who moves files in doesn't wait for the lock.
  {
    @check_is_ours()
    @place.rename_new(draft, name)
  } catch e {
    @place.remove(draft)
    fail e
  }
}

fn Folder.check_is_ours(self) {
  @clumping.check(@place)
  if @film is some(film) { film.check(@place) }
}

// `width` is the length of the run's last stage number, so that its pictures sort by name.
fn picture_name(stage_number: Int, width: Int, temperature: Thousandths) -> Text {
  "{stage_number.zero_pad(max(width, 3))}-{numerals.short(temperature)}K.png"
}

// The run that saved it may have had any number of stages.
fn is_picture_name(name: Str) -> Bool {
  (digits, some(kelvins)) = name.trim_suffix("K.png").cut('-') else return false
  digits.to_int() is some(number)
    and Thousandths.read(kelvins) is some(temperature)
    and name == picture_name(number, digits.size, temperature)
}

// The added zeros let a number of one or two digits count too.
fn is_side_view_name(name: Str) -> Bool {
  name.strip_prefix("side-") is some(picture) and is_picture_name("00{picture}")
}
