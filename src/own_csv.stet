// A CSV that this run created, and can tell from any other that takes its name.
import io
import ./csvs { Csv }

// While the file is open, no other can have its identity, even if it's removed.
pub type OwnCsv { name: Text, file: io.File, size: Size, last_lines: Text }

pub fn OwnCsv.create(folder: io.Folder, csv: Csv) -> OwnCsv {
  folder.save_new(csv.name, csv.header)
  file = folder.open_to_write(csv.name, create: false)
  OwnCsv { name: csv.name, file, size: csv.header.size, last_lines: csv.header }
}

// Fails unless the file is still in the folder, and ends as this run left it. A file that's copied
// over it takes on its identity, and may be just as long.
pub fn OwnCsv.check(self, folder: io.Folder) {
  is_intact = folder.stat(@name) is some(found)
    and found.is_same_file(@file.stat())
    and found.size == @size
    and @file.read_exact(@size - @last_lines.size, @last_lines.size) is some(ending)
    and ending == @last_lines.bytes
  if not is_intact { fail folder.error(@name, :changed) }
}

// Lines that can't be saved whole are cut off again.
pub fn OwnCsv.add(edit self, folder: io.Folder, lines: Str) {
  @check(folder)
  {
    @file.add(lines)
    @file.sync()
  } catch e {
    @file.resize(@size)
    fail e
  }

  @size += lines.size
  @last_lines = lines
}
