// Saves a run's results as it goes, so that a run that's stopped keeps the stages that it finished.
import io
import ./csvs
import ./experiment { Reading }
import ./lattice { Lattice }
import ./own_csv { OwnCsv }
import ./picture_names { PictureNames }
import ./pictures { Sheet }
import ./schedule { Stage }
import ./scores { Score }

// A picture has this name until it's whole.
const draft = ".picture.saving~"

// The folder is held open, so it's the same one whatever becomes of its name. It's this run's for
// as long as this run's CSVs are in it. A run locks it from looking at its files until it has added
// one, so that another run can't take it over in between.
pub type Folder {
  place: io.Folder,
  clumping: OwnCsv,
  film: OwnCsv?,
  names: PictureNames,
  stages_saved: Int = 0,
}

// Fails if the folder has any of an earlier run's results, which may have taken hours.
pub fn Folder.create(path: Path, stage_count: Int, has_film: Bool = false) -> Folder {
  place = io.Folder.open_or_create(path)
  refuse_results(place)  // This spares waiting for the lock of a run that's suspended.
  _lock = place.lock()
  refuse_results(place)
  place.remove(draft)  // A run that was killed may have left one.

  clumping = OwnCsv.create(place, csvs.clumping)
  film: OwnCsv? = if has_film { OwnCsv.create(place, csvs.film) } else { none }
  Folder { place, clumping, film, names: PictureNames.new(stage_count) }
}

fn refuse_results(place: io.Folder) {
  for name in place.list_names() {
    if picture_names.is_picture(name) or csvs.is_csv(name) { fail place.error(name, :exists) }
  }
}

pub fn Folder.add(edit self, stage: Stage, reading: Reading, lattice: Lattice) {
  number = @stages_saved + 1
  @save_picture(@names.slices(number, stage.temperature), Sheet.of(lattice))
  @clumping.add(@place, csvs.clumping_row(number, stage, reading))
  @stages_saved = number
}

// Saves how the stage that was last added would work as a film.
pub fn Folder.add_film(edit self, stage: Stage, side_view: Sheet, samples: [Score]) {
  require @stages_saved > 0

  @save_picture(@names.side_view(@stages_saved, stage.temperature), side_view)
  edit film = @film else panic("the folder was created for a film")
  film.add(@place, csvs.film_rows(@stages_saved, stage, samples))
}

fn Folder.save_picture(self, name: Str, sheet: Sheet) {
  _lock = @place.lock()
  @check_is_ours()
  @place.stage_with(name, at: draft, add => sheet.write(add))

  // Writing takes a while, and someone who moves files in doesn't wait for the lock.
  {
    @check_is_ours()
    @place.rename_new(draft, name)
  } catch e {
    @place.remove(draft)
    fail e
  }
}

fn Folder.check_is_ours(self) {
  @clumping.check(@place)
  if @film is some(film) { film.check(@place) }
}
