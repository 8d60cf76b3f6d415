// These tests run the real main on a simulated machine.
import server/scenarios {
  CommandResult, read_file, read_file_bytes, remove_file, run_command, write_file,
}
import ./choices { Choices }
import ./lattice { Lattice }
import ./physics { Chances }
import ./plain { Crystal, Site }
import ./replay

fn with_tool(scene: fn()) { scenarios.run(main, autostart: false, scene) }

fn refusal(message: Str) -> CommandResult {
  CommandResult { exit_code: 2, stderr: "alloys: {message} (see --help)\n" }
}

test "it prints a row for each temperature" with scenarios {
  with_tool(() => {
    run = run_command("--size 3 --fraction 0.07 --schedule 0.5:0:0.5 --sweeps 100")
    expect run.exit_code == 0
    expect run.stdout.starts_with("""
      64 samples of 3 x 3 x 3 sites, each with 25 A and 2 B
      Attraction 12 meV, seed 1

         kelvin  clumping   error  0 = mixed                            separated = 1
            0.5    0.1333  0.0000  ██████▋
              0    0.1333  0.0000  ██████▋
      """)
  })
}

test "the seed decides the results" with scenarios {
  with_tool(() => {
    options = "--size 4 --schedule 300@3"
    first = run_command("{options} --seed 5").stdout
    expect run_command("{options} --seed 5").stdout == first
    expect run_command("{options} --seed 6").stdout.lines()[4] != first.lines()[4]
  })
}

// Three atoms of B are as mixed at 300 K as at 310 K, so the readings differ only by chance.
test "a mix that doesn't separate has no point of separation, however fine the steps"
    with scenarios {
  with_tool(() => {
    run = run_command("--size 5 --fraction 0.024 --schedule 310:300:0.01 --sweeps 10")
    expect run.stdout.lines().last_items(2)[0]
      == "This schedule shows no clear point of separation."
  })
}

test "measuring the starting mix doesn't hide the point of separation" with scenarios {
  with_tool(() => {
    for start in ["", "470@0,"] {
      run = run_command("--size 8 --schedule {start}460:100:40 --sweeps 100")
      expect run.stdout.lines().last_items(2)[0]
        == "The ingredients separated fastest between 260 K and 180 K."
    }
  })
}

fn conclusion_of(options: Str) -> Text { run_command(options).stdout.lines().last_items(2)[0] }

test "a change of sweeps isn't taken for the point of separation" with scenarios {
  options = each(
    "--size 16 --fraction 0.01 --schedule 310@0,305@0,300:280:5 --sweeps 100",
    "--size 12 --schedule 500:200:50@5,150@1000,100:50:50@5",
  )
  with_tool(() => {
    expect conclusion_of(options) == "This schedule shows no clear point of separation."
  })
}

test "heating first doesn't hide the point of separation" with scenarios {
  with_tool(() => {
    expect conclusion_of("--size 12 --schedule 300,500:100:50 --sweeps 100")
      == "The ingredients separated fastest between 250 K and 200 K."
  })
}

test "a cooling has its point wherever it is in the schedule, and however it's written"
    with scenarios {
  (stages, range) = each(
    ("500@300,450:100:50,0@10", "300 K and 200 K"),
    ("500:100:50@10,500:100:50@300", "250 K and 150 K"),
    ("500:250:50,250:100:25@100", "300 K and 225 K"),
  )
  with_tool(() => {
    expect conclusion_of("--size 12 --schedule {stages} --sweeps 100")
      == "The ingredients separated fastest between {range}."
  })
}

test "the table has no minus zero" with scenarios {
  with_tool(() => {
    run = run_command("--size 12 --schedule 300@0 --seed 136")
    expect run.stdout.lines()[4] == "      300    0.0000  0.0016"
  })
}

// At this size, a sample with just a random mix's number of unlike bonds comes to about -2e-16.
test "the CSV has no minus zero" with scenarios {
  with_tool(() => {
    _ = run_command("--size 11 --schedule 300@0 --seed 3 --out a")
    cells = (read_file("a/clumping.csv") else "").lines()[1].split(',').list()
    expect not cells.has("-0.00000000") and cells.has("0.00000000")
    expect cells.any(cell => cell.starts_with("-0.0"))
  })
}

test "options that make no sense are refused" with scenarios {
  with_tool(() => {
    expect run_command("--size 2") == refusal("--size: has to be from 3 to 1024")
    expect run_command("--size 1025") == refusal("--size: has to be from 3 to 1024")
    expect run_command("--fraction 1") == refusal("--fraction: has to be between 0 and 1")
    expect run_command("--attraction -1") == refusal("--attraction: can't be negative")
    expect run_command("--sweeps -1") == refusal("--sweeps: can't be negative")
    for fraction in ["0.01", "0.99"] {
      expect run_command("--size 3 --fraction {fraction}")
        == refusal("--fraction leaves no atoms of one ingredient at this --size")
    }

    run = run_command("--schedule 300,3:4")
    expect run.exit_code == 2 and run.stderr.contains("the part 3:4 of --schedule")
  })
}

test "--compare checks a sample against the plain version" with scenarios {
  with_tool(() => {
    run = run_command("--size 4 --schedule 400:0:200@2 --compare --sample 63")
    expect run.exit_code == 0 and run.stdout.contains("Sample 63 matched the plain version")
    expect run_command("--compare --sample 64") == refusal("--sample: has to be from 0 to 63")
  })
}

test "--out saves each stage's numbers and picture" with scenarios {
  with_tool(() => {
    run = run_command("--size 3 --fraction 0.07 --schedule 0.5@100,0@7 --out runs/a")
    expect run.exit_code == 0
    lines = (read_file("runs/a/clumping.csv") else "").lines()
    expect lines.size == 3
    expect lines[0].starts_with("stage,kelvin,sweeps,clumping,error,sample_0,sample_1,")
    expect lines[2] == "2,0,7,0.13333333,0.00000000" + ",0.13333333".repeat(64)
    for name in ["001-0.5K.png", "002-0K.png"] {
      expect read_file_bytes("runs/a/{name}") is not none
    }
  })
}

test "--out never replaces an earlier run" with scenarios {
  with_tool(() => {
    write_file("earlier/clumping.csv", "hours of work\n")
    run = run_command("--size 3 --schedule 0@1 --out earlier")
    expect run.exit_code == 1 and run.stdout == "" and run.stderr.contains("exists")
    expect read_file("earlier/clumping.csv") == "hours of work\n"
  })
}

test "--out keeps an earlier run's pictures after its CSV has been moved" with scenarios {
  with_tool(() => {
    write_file("earlier/001-0K.png", "hours of work")
    _ = run_command("--size 3 --schedule 0@1 --out earlier")
    expect read_file("earlier/001-0K.png") == "hours of work"
  })
}

test "--out refuses a folder just when some of an earlier run is left in it" with scenarios {
  names = ["clumping.csv", "001-1000000K.png", "002-0.5K.png"].map(name => "run/{name}")
  is_left = [each(false, true), each(false, true), each(false, true)]
  with_tool(() => {
    for name in ["notes.txt", "plot.png", "300K.png", "2027-film-300K.png"] {
      write_file("run/{name}", "my own")
    }

    expect run_command("--size 3 --schedule 1000000@1,0.5@1 --out run").exit_code == 0
    for i, name in names {
      if not is_left[i] { remove_file(name) }
    }

    before = names.map(name => read_file_bytes(name))
    again = run_command("--size 3 --schedule 1000000@1 --seed 2 --out run")
    if is_left.has(true) {
      expect again.exit_code == 1 and again.stdout == "" and again.stderr.contains("exists")
      expect names.map(name => read_file_bytes(name)) == before
    } else {
      expect again.exit_code == 0
    }
  })
}

test "--out refuses an earlier run's picture, however long that run was" with scenarios {
  number = each("001", "999", "0001", "0999", "1000", "01000", "10000", "0000000001")
  name = "{number}-1000K.png"
  with_tool(() => {
    write_file("film/{name}", "an earlier picture")
    run = run_command("--size 3 --schedule 300@1 --out film")
    expect run.exit_code == 1 and run.stdout == "" and run.stderr.contains(name)
    expect read_file("film/{name}") == "an earlier picture"
    expect read_file("film/clumping.csv") is none
  })
}

test "--out refuses an earlier run's film.csv or side view, and adds nothing" with scenarios {
  name = each(
    "film.csv",
    "side-001-300K.png",
    "side-0002-450K.png",
    "side-2-0.5K.png",
    "side-10000-0K.png",
  )
  with_tool(() => {
    write_file("run/{name}", "hours of work")
    run = run_command("--size 3 --schedule 300@1 --out run")
    expect run.exit_code == 1 and run.stdout == "" and run.stderr.contains(name)
    expect read_file("run/{name}") == "hours of work"
    expect read_file("run/clumping.csv") is none and read_file_bytes("run/001-300K.png") is none
  })
}

test "--out accepts a folder whose names only look like a film's" with scenarios {
  with_tool(() => {
    for name in [
      "my-film.csv", "film.csv.txt", "side-view.png", "side-300K.png", "side--300K.png",
    ] {
      write_file("run/{name}", "my own")
    }

    expect run_command("--size 3 --schedule 300@1 --out run").exit_code == 0
  })
}

// One sample of `--size 4 --fraction 0.25 --seed 9 --schedule 400@2,150@1`, in the plain version,
// after each stage.
fn plain_stages(sample: Sample) -> [Crystal; 2] {
  var crystal = Lattice.mixed(4, 16, 9).crystal(sample)
  for sweep in 0..2 {
    replay.sweep(edit crystal, Chances.new(12, 400), Choices.new(9, 4), sweep, sample)
  }

  warm = crystal
  replay.sweep(edit crystal, Chances.new(12, 150), Choices.new(9, 4), 2, sample)
  [warm, crystal]
}

fn drawn_line(crystal: Crystal, y: Int) -> Text {
  var line = "│"
  for x in 0..4 {
    upper = crystal.holds_b(Site { x, y, z: 0 })
    lower = crystal.holds_b(Site { x, y: y + 1, z: 0 })
    line.add([" ", "▄", "▀", "█"][2 * Int(upper) + Int(lower)])
  }

  line + "│"
}

test "each column of the CSV, and each slice, is its own sample's at its own stage" with scenarios {
  with_tool(() => {
    run = run_command(
      "--size 4 --fraction 0.25 --seed 9 --schedule 400@2,150@1 --sample 41 --out a"
    )
    rows = (read_file("a/clumping.csv") else "").lines()[1..]
      .map(line => line.split(',').map(cell => cell.to_float()))

    // A random mix of 16 B and 48 A has this many unlike bonds, among its 192.
    mixed = 192.0 * 2.0 * 16.0 * 48.0 / (64.0 * 63.0)
    for sample in 0..64 {
      for stage, crystal in plain_stages(sample) {
        expect rows[stage][5 + sample] is some(found)
          and (found - (1.0 - F64(crystal.unlike_bonds()) / mixed)).abs() < 1e-8
      }
    }

    stages = plain_stages(41)
    expect run.stdout.lines().filter(line => line.starts_with("│")).join("\n")
      == [0, 2].map(y => drawn_line(stages[0], y).pad_end(16) + drawn_line(stages[1], y)).join("\n")
  })
}
