import system { FakeDisk }
import ./report

with Fs, Disk, FileInfo, FileControl = FakeDisk.new()

fn reading_of(clumping: F64) -> Reading {
  Reading { temperature: 300, clumping: List.filled(64, clumping) }
}

// The number is some units of the last place that's shown, give or take less than half of one.
test "a number in the table or the CSV has a sign just when it rounds to below zero" {
  units = each(-10, -1, 0, 1, 10)
  near = F64(units) + each(-0.499, -1e-12, 0.0, 0.499)
  sign = if units < 0 { "-" } else { "" }

  cells = report.row(reading_of(near * 1e-4)).words().map(word => "{word}")
  expect cells[1] == "{sign}0.{units.abs().zero_pad(4)}"

  var folder = Folder.create("run", 1)
  folder.add(Stage { temperature: 300, sweeps: 0 }, reading_of(near * 1e-8), Lattice.mixed(3, 1, 1))
  saved = "{sign}0.{units.abs().zero_pad(8)}"
  expect io.read_text("run/clumping.csv").lines()[1]
    == "1,300,0,{saved},0.00000000" + ",{saved}".repeat(64)
}

fn Folder.add_stage(edit self, clumping: F64) {
  @add(Stage { temperature: 300, sweeps: 0 }, reading_of(clumping), Lattice.mixed(3, 1, 1))
}

// A copy leaves the file's identity as it was, and may leave its size too.
test "a run saves nothing more once another's CSV is copied over its own" {
  var ours = Folder.create("run", 9), theirs = Folder.create("other", 9)
  for _ in 0..each(0, 2) { ours.add_stage(0.25) }
  for _ in 0..each(1, 2, 3) { theirs.add_stage(0.5) }

  copied = io.read("other/clumping.csv")
  file = io.open_to_write("run/clumping.csv")
  file.resize(0)
  file.add(copied)
  names = io.list_names("run")

  expect ours.add_stage(0.25) fails io.Error { path: "run/clumping.csv", reason: :changed, .. }
  expect io.read("run/clumping.csv") == copied and io.list_names("run") == names
}

test "a row that doesn't fit on the disk leaves no part of itself" {
  var folder = Folder.create("run", 9)
  before = io.read("run/clumping.csv")
  Fs.free_bytes = 5
  expect folder.clumping.add(folder.place, "a row that's too long\n") fails io.Error {
    reason: :full,
    ..,
  }

  expect io.read("run/clumping.csv") == before
}

test "a killed run's draft of a picture doesn't stop the next run" {
  io.make_folders("run")
  io.save("run/{draft}", "half a picture")
  var folder = Folder.create("run", 1)
  folder.add_stage(0.25)
  expect io.list_names("run") == ["001-300K.png", "clumping.csv"]
}
