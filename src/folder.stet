// Keeps a folder this run's own, so that two runs' results are never mixed or overwritten.
import io
import ./csvs { Csv }
import ./own_csv { OwnCsv }
import ./picture_names
import ./pictures { Sheet }

// A picture has this name until it's whole.
const draft = ".picture.saving~"

// The folder is held open, so it's the same one whatever becomes of its name. It's this run's for
// as long as this run's `n` CSVs are in it. A run locks it from looking at its files until it has
// added one, so that another run can't take it over in between.
pub type Folder<n> { place: io.Folder, own_csvs: List<OwnCsv> } where own_csvs.size == n

// A stage's rows for one CSV, and the picture that goes with them.
pub data Entry { picture_name: Text, picture: Sheet, rows: Text }

// Fails if the folder has any of an earlier run's results, which may have taken hours.
pub fn Folder.create<n>(path: Path, layouts: [Csv; n]) -> Folder<n> {
  place = io.Folder.open_or_create(path)
  refuse_results(place)  // This spares waiting for the lock of a run that's suspended.
  _lock = place.lock()
  refuse_results(place)
  place.remove(draft)  // A run that was killed may have left one.

  own_csvs = layouts.map(layout => OwnCsv.create(place, layout))
  Folder { place, own_csvs }
}

fn refuse_results(place: io.Folder) {
  for name in place.list_names() {
    if picture_names.is_picture(name) or csvs.is_csv(name) { fail place.error(name, :exists) }
  }
}

// Takes an entry for each CSV, in the order that `create` was given them.
pub fn Folder.add<n>(edit self, entries: [Entry; n]) {
  for i, entry in entries {
    @save_picture(entry.picture_name, entry.picture)
    @own_csvs[i].add(@place, entry.rows)
  }
}

fn Folder.save_picture<n>(self, name: Str, sheet: Sheet) {
  _lock = @place.lock()
  @check_is_ours()
  @place.stage_with(name, at: draft, add => sheet.write(add))

  // Writing takes a while, and someone who moves files in doesn't wait for the lock.
  {
    @check_is_ours()
    @place.rename_new(draft, name)
  } catch e {
    @place.remove(draft)
    fail e
  }
}

fn Folder.check_is_ours<n>(self) {
  for csv in @own_csvs { csv.check(@place) }
}
