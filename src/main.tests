// These tests run the real main on a simulated machine.
import crc
import server/scenarios {
  CommandResult, check_concurrent, read_file, read_file_bytes, remove_file, run_command, write_file,
}
import sim
import ./choices { Choices }
import ./lattice { Lattice }
import ./physics { Chances }
import ./plain { Crystal, Site }
import ./plain_film
import ./replay

fn with_tool(scene: fn()) { scenarios.run(main, autostart: false, scene) }

fn refusal(message: Str) -> CommandResult {
  CommandResult { exit_code: 2, stderr: "alloys: {message} (see --help)\n" }
}

// The line on the point of separation. With --compare, that's elsewhere.
fn conclusion_in(run: CommandResult) -> Text { run.stdout.lines().last_items(2)[0] }

fn conclusion_of(options: Str) -> Text { conclusion_in(run_command(options)) }

test "it prints a row for each temperature" with scenarios {
  with_tool(() => {
    run = run_command("--size 3 --fraction 0.07 --schedule 0.5:0:0.5 --sweeps 100")
    expect run.exit_code == 0
    expect run.stdout.starts_with("""
      64 samples of 3 x 3 x 3 sites, each with 25 A and 2 B
      Attraction 12 meV, seed 1

         kelvin  clumping   error  0 = mixed                            separated = 1
            0.5    0.1333  0.0000  ██████▋
              0    0.1333  0.0000  ██████▋
      """)
  })
}

test "the seed decides the results" with scenarios {
  with_tool(() => {
    options = "--size 4 --schedule 300@3"
    first = run_command("{options} --seed 5").stdout
    expect run_command("{options} --seed 5").stdout == first
    expect run_command("{options} --seed 6").stdout.lines()[4] != first.lines()[4]
  })
}

// Three atoms of B are as mixed at 300 K as at 310 K, so the readings differ only by chance.
test "a mix that doesn't separate has no point of separation, however fine the steps"
    with scenarios {
  with_tool(() => {
    expect conclusion_of("--size 5 --fraction 0.024 --schedule 310:300:0.01 --sweeps 10")
      == "This schedule shows no clear point of separation."
  })
}

test "measuring the starting mix doesn't hide the point of separation" with scenarios {
  with_tool(() => {
    for start in ["", "470@0,"] {
      expect conclusion_of("--size 8 --schedule {start}460:100:40 --sweeps 100")
        == "The ingredients separated fastest between 260 K and 180 K."
    }
  })
}

test "a change of sweeps isn't taken for the point of separation" with scenarios {
  options = each(
    "--size 16 --fraction 0.01 --schedule 310@0,305@0,300:280:5 --sweeps 100",
    "--size 12 --schedule 500:200:50@5,150@1000,100:50:50@5",
  )
  with_tool(() => {
    expect conclusion_of(options) == "This schedule shows no clear point of separation."
  })
}

test "uneven steps can still find the point of separation" with scenarios {
  with_tool(() => {
    expect conclusion_of("--size 24 --sweeps 3 --schedule 400,399,375:50:25")
      == "The ingredients separated fastest between 200 K and 150 K."
  })
}

test "a very dilute mix has no point of separation" with scenarios {
  with_tool(() => {
    expect conclusion_of("--size 12 --fraction 0.002 --sweeps 1 --schedule 500:100:10")
      == "This schedule shows no clear point of separation."
  })
}

test "heating first doesn't hide the point of separation" with scenarios {
  with_tool(() => {
    expect conclusion_of("--size 12 --schedule 300,500:100:50 --sweeps 100")
      == "The ingredients separated fastest between 250 K and 200 K."
  })
}

test "a cooling has its point wherever it is in the schedule, and however it's written"
    with scenarios {
  (stages, range) = each(
    ("500@300,450:100:50,0@10", "300 K and 200 K"),
    ("500:100:50@10,500:100:50@300", "250 K and 150 K"),
    ("500:250:50,250:100:25@100", "300 K and 225 K"),
  )
  with_tool(() => {
    expect conclusion_of("--size 12 --schedule {stages} --sweeps 100")
      == "The ingredients separated fastest between {range}."
  })
}

test "the table has no minus zero" with scenarios {
  with_tool(() => {
    run = run_command("--size 12 --schedule 300@0 --seed 136")
    expect run.stdout.lines()[4] == "      300    0.0000  0.0016"
  })
}

// At this size, a sample with just a random mix's number of unlike bonds comes to about -2e-16.
test "the CSV has no minus zero" with scenarios {
  with_tool(() => {
    _ = run_command("--size 11 --schedule 300@0 --seed 3 --out a")
    cells = (read_file("a/clumping.csv") else "").lines()[1].split(',').list()
    expect not cells.has("-0.00000000") and cells.has("0.00000000")
    expect cells.any(cell => cell.starts_with("-0.0"))
  })
}

test "options that make no sense are refused" with scenarios {
  with_tool(() => {
    expect run_command("--size 2") == refusal("--size: has to be from 3 to 1024")
    expect run_command("--size 1025") == refusal("--size: has to be from 3 to 1024")
    expect run_command("--fraction 1") == refusal("--fraction: has to be between 0 and 1")
    expect run_command("--attraction -1") == refusal("--attraction: can't be negative")
    expect run_command("--sweeps -1") == refusal("--sweeps: can't be negative")
    for fraction in ["0.01", "0.99"] {
      expect run_command("--size 3 --fraction {fraction}")
        == refusal("--fraction leaves no atoms of one ingredient at this --size")
    }

    run = run_command("--schedule 300,3:4")
    expect run.exit_code == 2 and run.stderr.contains("the part 3:4 of --schedule")
  })
}

test "a comma in a number of --schedule is refused" with scenarios {
  stages = each("500:100:20@1,000", "1,000:100:50", "100:1,000:50", "'300@1, 050'")
  with_tool(() => {
    run = run_command("--size 8 --schedule {stages}")
    expect run.exit_code == 2 and run.stdout == ""
    expect run.stderr.contains("--schedule") and run.stderr.contains("without commas")
  })
}

test "a part of --schedule may still be 0, begin with 0. or follow a number" with scenarios {
  with_tool(() => {
    run = run_command("--size 8 --sweeps 3 --schedule 300@1,500,0.5,0@50,0")
    expect run.exit_code == 0
    expect run.stdout.lines()[4..10] == [
      "      300    0.1362  0.0024  ██████▊",
      "      500    0.1406  0.0031  ███████",
      "      0.5    0.3793  0.0022  ███████████████████",
      "        0    0.4892  0.0030  ████████████████████████▌",
      "        0    0.4894  0.0030  ████████████████████████▌",
      "",
    ]
  })
}

test "--compare checks a sample against the plain version" with scenarios {
  with_tool(() => {
    run = run_command("--size 4 --schedule 400:0:200@2 --compare --sample 63")
    expect run.exit_code == 0 and run.stdout.contains("Sample 63 matched the plain version")
    expect run_command("--compare --sample 64") == refusal("--sample: has to be from 0 to 63")
  })
}

test "--out saves each stage's numbers and picture" with scenarios {
  with_tool(() => {
    run = run_command("--size 3 --fraction 0.07 --schedule 0.5@100,0@7 --out runs/a")
    expect run.exit_code == 0
    lines = (read_file("runs/a/clumping.csv") else "").lines()
    expect lines.size == 3
    expect lines[0].starts_with("stage,kelvin,sweeps,clumping,error,sample_0,sample_1,")
    expect lines[2] == "2,0,7,0.13333333,0.00000000" + ",0.13333333".repeat(64)
    for name in ["001-0.5K.png", "002-0K.png"] {
      expect read_file_bytes("runs/a/{name}") is not none
    }
  })
}

test "--out refuses a folder just when some of an earlier run is left in it" with scenarios {
  names = ["clumping.csv", "001-1000000K.png", "002-0.5K.png"].map(name => "run/{name}")
  is_left = [each(false, true), each(false, true), each(false, true)]
  with_tool(() => {
    for name in ["notes.txt", "plot.png", "300K.png", "2027-film-300K.png"] {
      write_file("run/{name}", "my own")
    }

    expect run_command("--size 3 --schedule 1000000@1,0.5@1 --out run").exit_code == 0
    for i, name in names {
      if not is_left[i] { remove_file(name) }
    }

    before = names.map(name => read_file_bytes(name))
    again = run_command("--size 3 --schedule 1000000@1 --seed 2 --out run")
    if is_left.has(true) {
      expect again.exit_code == 1 and again.stdout == "" and again.stderr.contains("exists")
      expect names.map(name => read_file_bytes(name)) == before
    } else {
      expect again.exit_code == 0
    }
  })
}

fn expect_refused_beside(name: Str) {
  write_file("run/{name}", "hours of work")
  run = run_command("--size 3 --schedule 300@1 --out run")
  expect run.exit_code == 1 and run.stdout == ""
  expect run.stderr.contains(name) and run.stderr.contains("exists")
  expect read_file("run/{name}") == "hours of work"
  expect io.list_names("run").size == 1
}

test "--out refuses an earlier run's picture, however long that run was" with scenarios {
  number = each("001", "999", "0001", "0999", "1000", "01000", "10000", "0000000001")
  with_tool(() => expect_refused_beside("{number}-1000K.png"))
}

test "--out refuses any one of an earlier run's files, and adds nothing" with scenarios {
  name = each(
    "clumping.csv",
    "001-300K.png",
    "film.csv",
    "side-001-300K.png",
    "side-0002-450K.png",
    "side-2-0.5K.png",
    "side-10000-0K.png",
  )
  with_tool(() => expect_refused_beside(name))
}

test "--out accepts a folder whose names only look like a film's" with scenarios {
  with_tool(() => {
    for name in [
      "my-film.csv", "film.csv.txt", "side-view.png", "side-300K.png", "side--300K.png",
    ] {
      write_file("run/{name}", "my own")
    }

    expect run_command("--size 3 --schedule 300@1 --out run").exit_code == 0
  })
}

// One sample of `--size 4 --fraction 0.25 --seed 9 --schedule 400@2,150@1`, in the plain version,
// after each stage.
fn plain_stages(sample: Sample) -> [Crystal; 2] {
  var crystal = Lattice.mixed(4, 16, 9).crystal(sample)
  for sweep in 0..2 {
    replay.sweep(edit crystal, Chances.new(12, 400), Choices.new(9, 4), sweep, sample)
  }

  warm = crystal
  replay.sweep(edit crystal, Chances.new(12, 150), Choices.new(9, 4), 2, sample)
  [warm, crystal]
}

fn drawn_line(crystal: Crystal, y: Int) -> Text {
  var line = "│"
  for x in 0..4 {
    upper = crystal.holds_b(Site { x, y, z: 0 })
    lower = crystal.holds_b(Site { x, y: y + 1, z: 0 })
    line.add([" ", "▄", "▀", "█"][2 * Int(upper) + Int(lower)])
  }

  line + "│"
}

test "each column of the CSV, and each slice, is its own sample's at its own stage" with scenarios {
  with_tool(() => {
    run = run_command(
      "--size 4 --fraction 0.25 --seed 9 --schedule 400@2,150@1 --sample 41 --out a"
    )
    rows = (read_file("a/clumping.csv") else "").lines()[1..]
      .map(line => line.split(',').map(cell => cell.to_float()))

    // A random mix of 16 B and 48 A has this many unlike bonds, among its 192.
    mixed = 192.0 * 2.0 * 16.0 * 48.0 / (64.0 * 63.0)
    for sample in 0..64 {
      for stage, crystal in plain_stages(sample) {
        expect rows[stage][5 + sample] is some(found)
          and (found - (1.0 - F64(crystal.unlike_bonds()) / mixed)).abs() < 1e-8
      }
    }

    stages = plain_stages(41)
    expect run.stdout.lines().filter(line => line.starts_with("│")).join("\n")
      == [0, 2].map(y => drawn_line(stages[0], y).pad_end(16) + drawn_line(stages[1], y)).join("\n")
  })
}

test "--film: an even mix's domains widen as it cools, until some are capped" with scenarios {
  with_tool(() => {
    run = run_command("--film --size 12 --schedule 500:100:50 --sweeps 100")
    expect run.exit_code == 0
    expect run.stdout == """
      64 samples of 12 x 12 x 12 sites, each with 864 A and 864 B
      Attraction 12 meV, seed 1

         kelvin  clumping   error   width  A path  B path  A live  B live  usable
            500    0.1512  0.0018    1.42      64      64  0.9885  0.9880  0.9882
            450    0.1722  0.0023    1.52      64      64  0.9875  0.9877  0.9876
            400    0.2006  0.0020    1.63      64      64  0.9873  0.9884  0.9878
            350    0.2376  0.0028    1.82      64      64  0.9878  0.9871  0.9874
            300    0.3203  0.0036    2.39      64      64  0.9855  0.9861  0.9858
            250    0.4692  0.0040    3.68      64      64  0.9841  0.9821  0.9831
            200    0.6215  0.0037   >4.64      64      62  0.9893  0.9748  0.9801
            150    0.7231  0.0026   >5.08      62      61  0.9831  0.9721  0.9732
            100    0.7671  0.0022   >5.19      61      61  0.9725  0.9741  0.9675

      Sample 0 at z = 0, with B filled in:

      500 K            400 K            250 K            100 K
      ┌────────────┐   ┌────────────┐   ┌────────────┐   ┌────────────┐
      │▀▀▀   █▄▄▄▀▀│   │▀  ▀▀▀ ██▀█ │   │   ▄████▀█▀ │   │     ▄███   │
      │▄  ▄ █▀▀█▄▄▄│   │█    █▀▄█▀▀▀│   │     ▀▀█▀▀  │   │     ████▄  │
      │█   ▀▀      │   │ ▄ ▄█▄██▄ ▄ │   │     ▄▀     │   │   ▀██████  │
      │█     ▄  ▄▄▄│   │   ▀▀▀▀▀   ▄│   │    ▀ █▄██▄▄│   │█    ▀▀█████│
      │█▄█▄▄ ▄█ ██ │   │▀▄██     ▄  │   │      █████▀│   │       ███▀ │
      │██▄▄▀███ ██▄│   │▄▀ █▄▄ ███ ▄│   │  ▄  ███ ▄█ │   │      █████ │
      └────────────┘   └────────────┘   └────────────┘   └────────────┘

      The ingredients separated fastest between 300 K and 200 K.
      An even mix would start to separate at 314.1 K, given endless room and time.

      """
  })
}

test "--film: a scarce ingredient joins up, and then breaks into islands" with scenarios {
  with_tool(() => {
    run = run_command(
      "--film --size 17 --fraction 0.27 --schedule 200@0,200@20,200@1000,0@20 --reach 2"
    )
    expect run.exit_code == 0
    expect run.stdout == """
      64 samples of 17 x 17 x 17 sites, each with 3,586 A and 1,327 B
      Attraction 12 meV, seed 1

         kelvin  clumping   error   width  A path  B path  A live  B live  usable
            200    0.0019  0.0011    0.90      64       2  0.9996  0.1760  0.3016
            200    0.3720  0.0015    2.13      64      64  0.9997  0.9295  0.9697
            200    0.6522  0.0026    5.17      64      34  0.9976  0.7201  0.5931
              0    0.7394  0.0019    5.19      64      35  0.9997  0.7512  0.5892

      Sample 0 at z = 0, with B filled in:

      200 K                 200 K
      ┌─────────────────┐   ┌─────────────────┐
      │▀█  ▀ █  ▀▄ ▀██▀▄│   │    █▀▀  ▄    ▀  │
      │ ▀▀ █▀▄  ▀▀ █ ▄ ▄│   │    ▄▄   █ ▄▄▄▄  │
      │ ▀ ▄ █ ▀ █▀▀▀█▀ ▄│   │█   ██▀▀▀ ██▀▀▀  │
      │ █ ▀█  ▄    ▀ ▄  │   │   ▄██▀    ▀ ▄   │
      │      ▄ ▀ ▀ ▄ ▄▀ │   │▀   ▀▀ ▄▄  ▄█▀   │
      │▄ ▀  ▄▀ ▄▄▄▀▀▄▀▄▀│   │ █▄█▄  ██▀   ▄   │
      │  ▀▄▀▄▀    ▀▄ ▀  │   │▄▀▀▀  ▄ ▄█▄   ▀ ▄│
      │▄█    ▄▀  ▀▀▄▄▀▄█│   │██    ▄    ▀  ███│
      │  ▀       ▀▀ ▀  ▀│   │▀▀ ▀            ▀│
      └─────────────────┘   └─────────────────┘

      200 K                 0 K
      ┌─────────────────┐   ┌─────────────────┐
      │  ██ ▄           │   │ ▀██▄            │
      │    ▀            │   │   ▀▀            │
      │▄    ▀▀       ▄▄ │   │                 │
      │            ▄▄██ │   │     ▀      ▄███▄│
      │▄             ███│   │▄            ████│
      │██            ▄▀█│   │█▄             ▀█│
      │█▄▄█       ▀   ▄█│   │███▄          ▄▄█│
      │███          ▀▀▀█│   │███▀         ▀▀▀█│
      │ ▀▀▀▀            │   │▀▀▀▀            ▀│
      └─────────────────┘   └─────────────────┘

      This schedule shows no clear point of separation.
      An even mix would start to separate at 314.1 K, given endless room and time.

      """
  })
}

test "--film: with no reach, only the junctions' own atoms are usable" with scenarios {
  with_tool(() => {
    run = run_command(
      "--film --size 7 --fraction 0.7 --schedule 300@0,0@30,900@10 --reach 0 --seed 5"
    )
    expect run.exit_code == 0
    expect run.stdout == """
      64 samples of 7 x 7 x 7 sites, each with 103 A and 240 B
      Attraction 12 meV, seed 5

         kelvin  clumping   error   width  A path  B path  A live  B live  usable
            300    0.0032  0.0035    0.90      20      64  0.4927  0.9993  0.4784
              0    0.4307  0.0032   >1.93      62      64  0.9897  1.0000  0.7136
            900    0.0718  0.0043    1.00      36      64  0.6124  0.9998  0.5652

      Sample 0 at z = 0, with B filled in:

      300 K           0 K             900 K
      ┌───────┐       ┌───────┐       ┌───────┐
      │██▄███▄│       │▀██▄█▄▀│       │ ▄ █▀█▀│
      │▄ ███▀ │       │ ▀████ │       │██▄▄  █│
      │▄▄█▄▄██│       │███▀███│       │▄█▄▄█▄▄│
      │▀ ▀ ▀ ▀│       │▀▀▀   ▀│       │▀▀▀▀▀ ▀│
      └───────┘       └───────┘       └───────┘

      This schedule shows no clear point of separation.
      An even mix would start to separate at 314.1 K, given endless room and time.

      """
  })
}

test "--film: with a long reach, an atom still needs a junction" with scenarios {
  with_tool(() => {
    run = run_command("--film --size 8 --schedule 400@20,240@60,200@3000 --reach 1000000")
    expect run.exit_code == 0
    expect run.stdout == """
      64 samples of 8 x 8 x 8 sites, each with 256 A and 256 B
      Attraction 12 meV, seed 1

         kelvin  clumping   error   width  A path  B path  A live  B live  usable
            400    0.1950  0.0042    1.61      64      64  0.9888  0.9901  0.9894
            240    0.4271  0.0062   >3.11      64      63  0.9880  0.9878  0.9879
            200    0.6172  0.0046   >4.00      41      39  0.8657  0.8609  0.8539

      Sample 0 at z = 0, with B filled in:

      400 K           240 K           200 K
      ┌────────┐      ┌────────┐      ┌────────┐
      │█▀  ▄█▄ │      │        │      │    ██▄ │
      │   ▄██▀█│      │█  ▄▄█ █│      │     ▀▄▄│
      │▀█▄▄█▀▀▀│      │▀ ▄█████│      │    ▄▄  │
      │█▄▄▀   ▄│      │███    ▀│      │   ▀██  │
      └────────┘      └────────┘      └────────┘

      This schedule shows no clear point of separation.
      An even mix would start to separate at 314.1 K, given endless room and time.

      """
  })
}

test "--film: a lone atom is live only on its electrode" with scenarios {
  with_tool(() => {
    run = run_command("--film --size 3 --fraction 0.04 --schedule 300@0,300@5 --reach 1")
    expect run.exit_code == 0
    expect run.stdout == """
      64 samples of 3 x 3 x 3 sites, each with 26 A and 1 B
      Attraction 12 meV, seed 1

         kelvin  clumping   error   width  A path  B path  A live  B live  usable
            300    0.0000  0.0000    0.90      64       0  1.0000  0.3750  0.2083
            300    0.0000  0.0000    0.90      64       0  1.0000  0.2969  0.1649

      Sample 0 at z = 0, with B filled in:

      300 K           300 K
      ┌───┐           ┌───┐
      │   │           │   │
      │   │           │   │
      └───┘           └───┘

      This schedule shows no clear point of separation.
      An even mix would start to separate at 314.1 K, given endless room and time.

      """
  })
}

test "--reach needs --film, and --film a size of at most 512" with scenarios {
  with_tool(() => {
    expect run_command("--size 8 --schedule 300@1 --reach 5")
      == refusal("--reach has no effect without --film")
    expect run_command("--film --size 513 --schedule 300@0")
      == refusal("--film needs too much memory above --size 512")
  })
}

test "--reach is any whole number from 0 up, and 5 by default" with scenarios {
  with_tool(() => {
    options = "--film --size 9 --fraction 0.1 --schedule 300@0"
    outputs = ["4", "5", "6", "729"].map(reach => run_command("{options} --reach {reach}").stdout)
    expect Set.of(outputs).size == 4
    expect run_command(options).stdout == outputs[1]
    expect run_command("{options} --reach 18446744073709551616").stdout == outputs[3]
    for reach in ["-1", "1.5", "far"] {
      expect run_command("{options} --reach {reach}")
        == refusal("--reach must be a whole number, 0 or more")
    }
  })
}

test "each row of film.csv is its own sample's at its own stage" with scenarios {
  with_tool(() => {
    _ = run_command(
      "--film --reach 1 --size 4 --fraction 0.25 --seed 9 --schedule 400@2,150@1 --out a"
    )
    lines = (read_file("a/film.csv") else "").lines()
    expect lines.size == 1 + 2 * 64
    expect lines[0] == "stage,kelvin,sample,width,capped,a_path,b_path,a_live,b_live,usable"
    for sample in 0..64 {
      for stage, crystal in plain_stages(sample) {
        (width, is_capped) = plain_film.width(crystal)
        expected = plain_film.paths_and_shares(crystal, 1)
        expect lines[1 + 64 * stage + sample].split(',').map(cell => "{cell}") == [
          "{stage + 1}",
          "{[400, 150][stage]}",
          "{sample}",
          width.to_fixed(8),
          "{Int(is_capped)}",
          "{Int(expected.has_a_path)}",
          "{Int(expected.has_b_path)}",
          expected.a_live.to_fixed(8),
          expected.b_live.to_fixed(8),
          expected.usable.to_fixed(8),
        ]
      }
    }
  })
}

// The table's row for this stage is `>4.00  41  39`.
test "film.csv marks the samples that are capped, and those that have each path" with scenarios {
  with_tool(() => {
    _ = run_command("--film --size 8 --schedule 400@20,240@60,200@3000 --out a")
    rows = (read_file("a/film.csv") else "").lines()
      .last_items(64)
      .map(line => line.split(',').map(cell => "{cell}"))
    expect rows.all(row => row[3] == "4.00000000" and row[4] == "1")
    expect rows.count(row => row[5] == "1") == 41 and rows.count(row => row[6] == "1") == 39
  })
}

test "--film only looks" with scenarios {
  with_tool(() => {
    options = "--size 6 --fraction 0.3 --schedule 500:0:250 --sweeps 5 --compare"
    without = run_command("{options} --out a").stdout.lines().map(line => "{line}")
    judged = run_command("{options} --out b --film").stdout.lines().map(line => "{line}")
    expect judged[..3] == without[..3] and judged[7..] == without[7..]
    for i in 3..7 { expect judged[i][..27] == without[i][..27] }
    for name in ["clumping.csv", "001-500K.png", "002-250K.png", "003-0K.png"] {
      expect read_file_bytes("a/{name}") is some(file) and read_file_bytes("b/{name}") == file
    }

    expect read_file("a/film.csv") is none and read_file_bytes("a/side-001-500K.png") is none
    expect read_file_bytes("b/side-001-500K.png") is not none
  })
}

test "two runs that start together don't share a folder" with scenarios {
  with_tool(() => {
    options = "--size 3 --schedule 300@0 --out run"
    check_concurrent("{options} --film", "{options} --seed 2{each("", " --film")}")
  })
}

// The files in a folder, each with a checksum of its contents.
fn files_in(folder: Str) -> List<(Text, u32)> {
  names = io.list_names("./{folder}")
  names.map(name => (name, crc.crc32(0, io.read("./{folder}/{name}"))))
}

test "--out leaves alone a second run that has taken its folder's name" with scenarios {
  options = "--size 3 --sweeps 1 --schedule 500:300:100"

  // By this operation the first run has made the folder its own, and all of its pictures and rows
  // are still to come, so it could do the most harm.
  operation = 30
  with_tool(() => {
    (_, second) = sim.pause_at_file_operation(
      operation,
      1m,
      () => run_command("{options} --out film"),
      _ => {
        expect io.list_names("film") == ["clumping.csv"]
        io.rename("film", "moved")
        expect run_command("{options} --seed 2 --out film").exit_code == 0
        files_in("film")
      },
    )
    expect second == files_in("film")
  })
}

const first_options = "--size 3 --schedule 300@1 --film"

// One run has all of the first's pictures, and the other has none of their names.
const second_options: List<Text> = [first_options, "--size 3 --schedule 400@1 --seed 2"]

// That run makes fewer file operations than this.
const max_operations = 130

// Calls `meddle` while that run is paused just before one of its file operations, if it makes so
// many. The run has to finish, or else stop and name its folder.
fn meddle_with_run(operation: Int, meddle: fn()) -> CommandResult? {
  io.make_folders("run")
  (run, meddled) = sim.pause_at_file_operation(
    operation,
    1m,
    () => run_command("{first_options} --out run"),
    _ => meddle(),
  )
  if meddled is none { return none }

  expect operation < max_operations
  expect run.exit_code == 0 or (run.exit_code == 1 and run.stderr.starts_with("alloys: \"run"))
  run
}

fn saved_alone(options: Str, folder: Str) -> List<(Text, u32)> {
  expect run_command("{options} --out {folder}").exit_code == 0
  files_in(folder)
}

test "whenever a run's folder is replaced, the new one keeps just its own results" with scenarios {
  set_time_limit(120s)
  (operation, options) = (each(1..=max_operations), each(second_options))
  is_removed = each(false, true)
  with_tool(() => {
    theirs = saved_alone(options, "finished")
    first = meddle_with_run(operation, () => {
      if is_removed {
        io.remove_tree("run")
        io.rename("finished", "run")
      } else {
        io.rename("run", "moved")
        expect run_command("{options} --out run").exit_code == 0
      }
    }) else return

    expect files_in("run") == theirs

    // Only a run that hadn't begun is stopped by a rename.
    if not is_removed and first.stdout != "" {
      expect first.exit_code == 0 and files_in("moved") == saved_alone(first_options, "alone")
    }
  })
}

test "whenever a run's folder is emptied for a second run, the two don't share it" with scenarios {
  set_time_limit(120s)
  (operation, options) = (each(1..=max_operations), each(second_options))
  with_tool(() => {
    _ = meddle_with_run(operation, () => {
      // As `rm run/*` does.
      for name in io.list_names("run") {
        if not name.starts_with(".") { io.remove("run/{name}") }
      }

      second = run_command("{options} --out run")
      write_file("refusal", if second.exit_code == 0 { "" } else { second.stderr })
    }) else return

    if read_file("refusal") == "" {
      expect files_in("run") == saved_alone(options, "alone")
    } else {
      // The first run was adding a file, and the second found it. The first may have stopped early.
      expect (read_file("refusal") else "").contains("exists")
      _ = saved_alone(first_options, "alone")
      for name in io.list_names("run") {
        expect io.read("alone/{name}").starts_with(io.read("run/{name}"))
      }
    }
  })
}

test "whenever a file is moved into a run's folder, it stays as it is" with scenarios {
  set_time_limit(120s)
  operation = each(1..=max_operations)
  name = each("clumping.csv", "film.csv", "001-300K.png", "side-001-300K.png")
  with_tool(() => {
    write_file("theirs", "hours of work\n")
    _ = meddle_with_run(operation, () => io.rename("theirs", "run/{name}")) else return
    expect read_file("run/{name}") == "hours of work\n"
  })
}

test "--threshold: the point is where clumping reaches it" with scenarios {
  with_tool(() => {
    run = run_command("--size 16 --schedule 400:200:20 --sweeps 200 --threshold 0.33")
    expect run.exit_code == 0
    expect run.stdout == """
      64 samples of 16 x 16 x 16 sites, each with 2,048 A and 2,048 B
      Attraction 12 meV, seed 1

         kelvin  clumping   error  0 = mixed                            separated = 1
            400    0.2016  0.0015  ██████████▏
            380    0.2199  0.0016  ███████████
            360    0.2366  0.0018  ███████████▉
            340    0.2569  0.0017  ████████████▉
            320    0.2920  0.0022  ██████████████▋
            300    0.3395  0.0022  █████████████████
            280    0.4059  0.0028  ████████████████████▎
            260    0.4971  0.0037  ████████████████████████▉
            240    0.5795  0.0029  █████████████████████████████
            220    0.6532  0.0027  ████████████████████████████████▋
            200    0.7169  0.0027  ███████████████████████████████████▉

      Sample 0 at z = 0, with B filled in:

      400 K                340 K
      ┌────────────────┐   ┌────────────────┐
      │ ███ █▄ ▄▄ █▀▀  │   │  ▀▀▀██▄  ▀     │
      │ █  █ ██▀█▄██ ▄ │   │█    ▀ ▄▄█▄▀▀▀ ▀│
      │█▀  ▀███ ▀▀█  ▀█│   │▀     ▄▀▄▄ ▄█ ▄▀│
      │▀█▄  ▀▄▄▄  ▄ ▀▄█│   │  ▄▄ ▀ ▄ █▄▄▄ ▄▀│
      │▄▄▀▀   ▀█     █▄│   │██ ▀▄ █  ████ ▄█│
      │██▄▄▄▄   ▄    ▄▀│   │▄█▄▄█▄▀█▄▄  ██▀█│
      │█▄▄ ██ ▄█ ▀█▄███│   │  ▀▀ ▀███████▄ ▀│
      │▀▄      ▀ █▄█▄▀▀│   │ ▀ ███ ▀▄  ▀█ ▄ │
      └────────────────┘   └────────────────┘

      280 K                200 K
      ┌────────────────┐   ┌────────────────┐
      │██    ▀▀   ▀████│   │   ▄▄▄▄▄██   ▄▄ │
      │█▀▄█▄▄▄▄▄   ████│   │▄▄▄▄▄███████▄██▄│
      │█▄▄████▄▄   ▀█▀▀│   │████████████▀▀▀█│
      │███████▀▄ ▄▄ ▀██│   │▀█████ ██    ▄██│
      │██ ▀▀██ █▄▀▄████│   │████▄█▄█▄     ▄▀│
      │██▄██▀  █▀  ▀█▄█│   │ ▀▀▀▀  ▀▀▀      │
      │███   ▀     ▀▀█▄│   │                │
      │██           ▄██│   │                │
      └────────────────┘   └────────────────┘

      The ingredients separated between 320 K and 300 K, where clumping reached 0.33.
      An even mix would start to separate at 314.1 K, given endless room and time.

      """
  })
}

test "--threshold: it works with --film and --compare" with scenarios {
  with_tool(() => {
    run = run_command(
      "--size 10 --fraction 0.3 --schedule 600:400:50,362.5 --sweeps 40 --film --compare --threshold 0.170"
    )
    expect run.exit_code == 0
    expect run.stdout == """
      64 samples of 10 x 10 x 10 sites, each with 700 A and 300 B
      Attraction 12 meV, seed 1

         kelvin  clumping   error   width  A path  B path  A live  B live  usable
            600    0.1023  0.0027    1.08      64      51  0.9994  0.7110  0.9001
            550    0.1190  0.0025    1.18      64      49  0.9992  0.6930  0.8769
            500    0.1274  0.0024    1.25      64      52  0.9994  0.7457  0.9053
            450    0.1490  0.0028    1.38      64      56  0.9994  0.7642  0.9161
            400    0.1649  0.0031    1.47      64      53  0.9993  0.7704  0.9147
          362.5    0.1942  0.0030    1.60      64      59  0.9994  0.8127  0.9316

      Sample 0 at z = 0, with B filled in:

      600 K           550 K           450 K           362.5 K
      ┌──────────┐    ┌──────────┐    ┌──────────┐    ┌──────────┐
      │ ▄▄▀▀▀█   │    │▄ ▄  ▄ ▀█▄│    │ ▄ ▄██  ▀█│    │█▄     ███│
      │▀▀▄▄██  ▄ │    │▀ ▀█ █ ▄ ▀│    │█ ██ ▀  ▀█│    │  █       │
      │▀    ▄  ▀▀│    │▄    ▀█ █▄│    │█▀▄  ▀    │    │ ▀        │
      │▄ ▀  ▄▄   │    │  ▄ ▀▄▄ █ │    │ ▄▄ ▄▄ ▄  │    │▀       ▄▄│
      │   ▀  ▄   │    │▀     ▄▄█ │    │     ▄█▀  │    │▄ ▀    ▄▄█│
      └──────────┘    └──────────┘    └──────────┘    └──────────┘

      The ingredients separated between 400 K and 362.5 K, where clumping reached 0.17.
      An even mix would start to separate at 314.1 K, given endless room and time.

      Sample 0 matched the plain version at every site, after every stage.

      """
  })
}

// The mean at 350 K is a little under 0.241.
test "--threshold goes by the mean as it's printed" with scenarios {
  with_tool(() => {
    run = run_command("--size 12 --schedule 400:200:50 --sweeps 50 --seed 17 --threshold 0.241")
    expect run.stdout.lines()[5].starts_with("      350    0.2410 ")
    expect conclusion_in(run)
      == "The ingredients separated between 400 K and 350 K, where clumping reached 0.241."
  })
}

test "--threshold counts the last reading at a repeated temperature" with scenarios {
  with_tool(() => {
    expect conclusion_of("--size 12 --schedule 500,250,250,250,200 --sweeps 10 --threshold 0.35")
      == "The ingredients separated between 500 K and 250 K, where clumping reached 0.35."
  })
}

test "--threshold finds no point if clumping stays below it, or is never below it" with scenarios {
  options = each("500:100:50 --threshold 0.999", "250:100:50 --threshold 0.3")
  with_tool(() => {
    expect conclusion_of("--size 12 --sweeps 100 --schedule {options}")
      == "This schedule shows no clear point of separation."
  })
}

test "--threshold takes its point from the earliest cooling that rises to it" with scenarios {
  with_tool(() => {
    options = "--size 12 --sweeps 100 --threshold 0.3 --schedule"
    for stages in ["400,250@200", "200@0,250"] {
      expect conclusion_of("{options} {stages}")
        == "This schedule shows no clear point of separation."
    }

    expect conclusion_of("{options} 200@0,250,900,240,800,230")
      == "The ingredients separated between 900 K and 240 K, where clumping reached 0.3."
  })
}

test "--threshold doesn't count a rise just where the sweeps change" with scenarios {
  with_tool(() => {
    run = run_command("--size 12 --schedule 400@100,250@200 --threshold 0.33")
    expect run.stdout.lines()[4].starts_with("      400    0.2043 ")
    expect run.stdout.lines()[5].starts_with("      250    0.4783 ")
    expect conclusion_in(run) == "This schedule shows no clear point of separation."
  })
}

test "--threshold changes one line, and no file" with scenarios {
  extra = each("", " --film --compare")
  with_tool(() => {
    options = "--size 6 --schedule 500:0:250 --sweeps 20{extra}"
    without = run_command("{options} --out a")
    chosen = run_command("{options} --out b --threshold 0.2")
    expect chosen.exit_code == 0 and chosen.stdout != without.stdout
    expect chosen.stdout == without.stdout.replace(
      "This schedule shows no clear point of separation.",
      "The ingredients separated between 500 K and 250 K, where clumping reached 0.2.",
    )
    expect read_file("b/clumping.csv") is not none
    for name in ["clumping.csv", "film.csv"] {
      expect read_file("b/{name}") == read_file("a/{name}")
    }

    for picture in ["001-500K.png", "002-250K.png", "003-0K.png"] {
      for name in [picture, "side-{picture}"] {
        expect read_file_bytes("b/{name}") == read_file_bytes("a/{name}")
      }
    }
  })
}

test "--threshold is above 0 and below 1, with at most three decimals" with scenarios {
  with_tool(() => {
    options = "--size 8 --schedule 300@1 --threshold"
    for level in ["0.001", "0.999", "0.3300"] {
      expect run_command("{options} {level}").exit_code == 0
    }

    for level in ["0", "1", "1.001", "-0.5"] {
      expect run_command("{options} {level}") == refusal("--threshold: has to be between 0 and 1")
    }

    for level in ["0.3305", "0.0001", "0.9999", "nan", "33%", "0,33"] {
      expect run_command("{options} {level}")
        == refusal("--threshold has to be a number with at most 3 decimal places")
    }

    expect run_command("--help").stdout.contains("--threshold X")
  })
}
