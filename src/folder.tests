import system { FakeDisk }
import ./experiment { Reading }
import ./lattice { Lattice }
import ./schedule { Stage }

with Fs, Disk, FileInfo, FileControl = FakeDisk.new()

fn create(path: Path) -> Folder<1> { Folder.create(path, [csvs.clumping]) }

fn entry(number: Int, clumping: F64) -> Entry {
  reading = Reading { temperature: 300, clumping: List.filled(64, clumping) }
  Entry {
    picture_name: "00{number}-300K.png",
    picture: Sheet.of(Lattice.mixed(3, 1, 1)),
    rows: csvs.clumping_row(number, Stage { temperature: 300, sweeps: 0 }, reading),
  }
}

// A copy leaves the file's identity as it was, and may leave its size too.
test "a run saves nothing more once another's CSV is copied over its own" {
  var ours = create("run"), theirs = create("other")
  for number in 1..=each(0, 2) { ours.add([entry(number, 0.25)]) }
  for number in 1..=each(1, 2, 3) { theirs.add([entry(number, 0.5)]) }

  copied = io.read("other/clumping.csv")
  file = io.open_to_write("run/clumping.csv")
  file.resize(0)
  file.add(copied)
  names = io.list_names("run")

  expect ours.add([entry(3, 0.25)]) fails io.Error {
    path: "run/clumping.csv",
    reason: :changed,
    ..,
  }

  expect io.read("run/clumping.csv") == copied and io.list_names("run") == names
}

test "a row that doesn't fit on the disk leaves no part of itself" {
  var folder = create("run")
  before = io.read("run/clumping.csv")
  Fs.free_bytes = 5
  expect folder.own_csvs[0].add(folder.place, "a row that's too long\n") fails io.Error {
    reason: :full,
    ..,
  }

  expect io.read("run/clumping.csv") == before
}

test "a killed run's draft of a picture doesn't stop the next run" {
  io.make_folders("run")
  io.save("run/{draft}", "half a picture")
  var folder = create("run")
  folder.add([entry(1, 0.25)])
  expect io.list_names("run") == ["001-300K.png", "clumping.csv"]
}
