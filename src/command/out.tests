// What --out saves, which folders it refuses, and what it does if others use its folder.
import crc
import io
import server/scenarios {
  CommandResult, check_concurrent, read_file, read_file_bytes, remove_file, run_command, write_file,
}
import sim
import ../main { with_tool }

// The run that `meddle_with_run` pauses.
const first_options = "--size 3 --schedule 300@1 --film"

// One run has all of the first's pictures, and the other has none of their names.
const second_options: List<Text> = [first_options, "--size 3 --schedule 400@1 --seed 2"]

// The first run makes fewer file operations than this.
const max_operations = 130

fn expect_refused_beside(name: Str) {
  write_file("run/{name}", "hours of work")
  run = run_command("--size 3 --schedule 300@1 --out run")
  expect run.exit_code == 1 and run.stdout == ""
  expect run.stderr.contains(name) and run.stderr.contains("exists")
  expect read_file("run/{name}") == "hours of work"
  expect io.list_names("run").size == 1
}

// The files in a folder, each with a checksum of its contents.
fn files_in(folder: Str) -> List<(Text, u32)> {
  names = io.list_names("./{folder}")
  names.map(name => (name, crc.crc32(0, io.read("./{folder}/{name}"))))
}

fn saved_alone(options: Str, folder: Str) -> List<(Text, u32)> {
  expect run_command("{options} --out {folder}").exit_code == 0
  files_in(folder)
}

// Calls `meddle` while the first run is paused just before one of its file operations, if it makes
// so many. The run has to finish, or else stop and name its folder.
fn meddle_with_run(operation: Int, meddle: fn()) -> CommandResult? {
  io.make_folders("run")
  (run, meddled) = sim.pause_at_file_operation(
    operation,
    1m,
    () => run_command("{first_options} --out run"),
    _ => meddle(),
  )
  if meddled is none { return none }

  expect operation < max_operations
  expect run.exit_code == 0 or (run.exit_code == 1 and run.stderr.starts_with("alloys: \"run"))
  run
}

test "--out saves each stage's numbers and picture" with scenarios {
  with_tool(() => {
    run = run_command("--size 3 --fraction 0.07 --schedule 0.5@100,0@7 --out runs/a")
    expect run.exit_code == 0
    lines = (read_file("runs/a/clumping.csv") else "").lines()
    expect lines.size == 3
    expect lines[0].starts_with("stage,kelvin,sweeps,clumping,error,sample_0,sample_1,")
    expect lines[2] == "2,0,7,0.13333333,0.00000000" + ",0.13333333".repeat(64)
    for name in ["001-0.5K.png", "002-0K.png"] {
      expect read_file_bytes("runs/a/{name}") is not none
    }
  })
}

test "--out adds a film's files beside the user's own, and no later run joins them" with scenarios {
  own_names = ["notes.txt", "300K.png", "side-view.png"]
  with_tool(() => {
    for name in own_names { write_file("run/{name}", "my own\n") }

    run = run_command("--size 7 --fraction 0.4 --schedule 400,150 --sweeps 8 --film --out run")
    expect run.exit_code == 0
    expect run.stdout == """
      64 samples of 7 x 7 x 7 sites, each with 206 A and 137 B
      Attraction 12 meV, seed 1

         kelvin  clumping   error   width  A path  B path  A live  B live  usable
            400    0.1815  0.0050    1.52      64      63  0.9983  0.9503  0.9789
            150    0.4231  0.0046    2.10      64      63  0.9995  0.9881  0.9950

      Sample 0 at z = 0, with B filled in:

      400 K           150 K
      ┌───────┐       ┌───────┐
      │▄▀▀█  ▀│       │█▀▀▀█  │
      │  ▀ ▄  │       │    █  │
      │▄  ▀█  │       │█▄   ▄█│
      │ ▀ ▀▀▀▀│       │▀▀▀▀▀  │
      └───────┘       └───────┘

      This schedule shows no clear point of separation.
      An even mix would start to separate at 314.1 K, given endless room and time.

      """
    expect own_names.all(name => read_file("run/{name}") == "my own\n")
    expect io.list_names("run") == [
      "001-400K.png", "002-150K.png", "300K.png", "clumping.csv", "film.csv", "notes.txt",
      "side-001-400K.png", "side-002-150K.png", "side-view.png",
    ]

    before = files_in("run")
    again = run_command("--size 3 --schedule 300@1 --out run")
    expect again.exit_code == 1 and again.stdout == "" and again.stderr.contains("exists")
    expect files_in("run") == before
  })
}

test "--out refuses a folder just when some of an earlier run is left in it" with scenarios {
  names = ["clumping.csv", "001-1000000K.png", "002-0.5K.png"].map(name => "run/{name}")
  is_left = [each(false, true), each(false, true), each(false, true)]
  with_tool(() => {
    for name in ["notes.txt", "plot.png", "300K.png", "2027-film-300K.png"] {
      write_file("run/{name}", "my own")
    }

    expect run_command("--size 3 --schedule 1000000@1,0.5@1 --out run").exit_code == 0
    for i, name in names {
      if not is_left[i] { remove_file(name) }
    }

    before = names.map(name => read_file_bytes(name))
    again = run_command("--size 3 --schedule 1000000@1 --seed 2 --out run")
    if is_left.has(true) {
      expect again.exit_code == 1 and again.stdout == "" and again.stderr.contains("exists")
      expect names.map(name => read_file_bytes(name)) == before
    } else {
      expect again.exit_code == 0
    }
  })
}

test "--out refuses an earlier run's picture, however long that run was" with scenarios {
  number = each("001", "999", "0001", "0999", "1000", "01000", "10000", "0000000001")
  with_tool(() => expect_refused_beside("{number}-1000K.png"))
}

test "--out refuses any one of an earlier run's files, and adds nothing" with scenarios {
  name = each(
    "clumping.csv",
    "001-300K.png",
    "film.csv",
    "side-001-300K.png",
    "side-0002-450K.png",
    "side-2-0.5K.png",
    "side-10000-0K.png",
  )
  with_tool(() => expect_refused_beside(name))
}

test "--out accepts a folder whose names only look like a film's" with scenarios {
  with_tool(() => {
    for name in [
      "my-film.csv", "film.csv.txt", "side-view.png", "side-300K.png", "side--300K.png",
    ] {
      write_file("run/{name}", "my own")
    }

    expect run_command("--size 3 --schedule 300@1 --out run").exit_code == 0
  })
}

test "two runs that start together don't share a folder" with scenarios {
  with_tool(() => {
    options = "--size 3 --schedule 300@0 --out run"
    check_concurrent("{options} --film", "{options} --seed 2{each("", " --film")}")
  })
}

test "--out leaves alone a second run that has taken its folder's name" with scenarios {
  options = "--size 3 --sweeps 1 --schedule 500:300:100"

  // By this operation the first run has made the folder its own, and all of its pictures and rows
  // are still to come, so it could do the most harm.
  operation = 30
  with_tool(() => {
    (_, second) = sim.pause_at_file_operation(
      operation,
      1m,
      () => run_command("{options} --out film"),
      _ => {
        expect io.list_names("film") == ["clumping.csv"]
        io.rename("film", "moved")
        expect run_command("{options} --seed 2 --out film").exit_code == 0
        files_in("film")
      },
    )
    expect second == files_in("film")
  })
}

test "whenever a run's folder is replaced, the new one keeps just its own results" with scenarios {
  set_time_limit(120s)
  (operation, options) = (each(1..=max_operations), each(second_options))
  is_removed = each(false, true)
  with_tool(() => {
    theirs = saved_alone(options, "finished")
    first = meddle_with_run(operation, () => {
      if is_removed {
        io.remove_tree("run")
        io.rename("finished", "run")
      } else {
        io.rename("run", "moved")
        expect run_command("{options} --out run").exit_code == 0
      }
    }) else return

    expect files_in("run") == theirs

    // Only a run that hadn't begun is stopped by a rename.
    if not is_removed and first.stdout != "" {
      expect first.exit_code == 0 and files_in("moved") == saved_alone(first_options, "alone")
    }
  })
}

test "whenever a run's folder is emptied for a second run, the two don't share it" with scenarios {
  set_time_limit(120s)
  (operation, options) = (each(1..=max_operations), each(second_options))
  with_tool(() => {
    _ = meddle_with_run(operation, () => {
      // As `rm run/*` does.
      for name in io.list_names("run") {
        if not name.starts_with(".") { io.remove("run/{name}") }
      }

      second = run_command("{options} --out run")
      write_file("refusal", if second.exit_code == 0 { "" } else { second.stderr })
    }) else return

    if read_file("refusal") == "" {
      expect files_in("run") == saved_alone(options, "alone")
    } else {
      // The first run was adding a file, and the second found it. The first may have stopped early.
      expect (read_file("refusal") else "").contains("exists")
      _ = saved_alone(first_options, "alone")
      for name in io.list_names("run") {
        expect io.read("alone/{name}").starts_with(io.read("run/{name}"))
      }
    }
  })
}

test "whenever a file is moved into a run's folder, it stays as it is" with scenarios {
  set_time_limit(120s)
  operation = each(1..=max_operations)
  name = each("clumping.csv", "film.csv", "001-300K.png", "side-001-300K.png")
  with_tool(() => {
    write_file("theirs", "hours of work\n")
    _ = meddle_with_run(operation, () => io.rename("theirs", "run/{name}")) else return
    expect read_file("run/{name}") == "hours of work\n"
  })
}
