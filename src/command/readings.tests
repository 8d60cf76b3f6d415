// The table, the slices and clumping.csv show what was simulated.
import server/scenarios { read_file, run_command }
import ../main { refusal, with_tool }
import ../plain { Crystal, Site }
import ./plain_run

fn drawn_line(crystal: Crystal, y: Int) -> Text {
  var line = "│"
  for x in 0..4 {
    upper = crystal.holds_b(Site { x, y, z: 0 })
    lower = crystal.holds_b(Site { x, y: y + 1, z: 0 })
    line.add([" ", "▄", "▀", "█"][2 * Int(upper) + Int(lower)])
  }

  line + "│"
}

test "it prints a row for each temperature" with scenarios {
  with_tool(() => {
    run = run_command("--size 3 --fraction 0.07 --schedule 0.5:0:0.5 --sweeps 100")
    expect run.exit_code == 0
    expect run.stdout.starts_with("""
      64 samples of 3 x 3 x 3 sites, each with 25 A and 2 B
      Attraction 12 meV, seed 1

         kelvin  clumping   error  0 = mixed                            separated = 1
            0.5    0.1333  0.0000  ██████▋
              0    0.1333  0.0000  ██████▋
      """)
  })
}

test "README.md's example runs as shown" with scenarios {
  with_tool(() => {
    run = run_command("--size 12 --schedule 500:100:50 --sweeps 100")
    expect run.exit_code == 0
    expect run.stdout == """
      64 samples of 12 x 12 x 12 sites, each with 864 A and 864 B
      Attraction 12 meV, seed 1

         kelvin  clumping   error  0 = mixed                            separated = 1
            500    0.1512  0.0018  ███████▌
            450    0.1722  0.0023  ████████▋
            400    0.2006  0.0020  ██████████
            350    0.2376  0.0028  ███████████▉
            300    0.3203  0.0036  ████████████████
            250    0.4692  0.0040  ███████████████████████▌
            200    0.6215  0.0037  ███████████████████████████████▏
            150    0.7231  0.0026  ████████████████████████████████████▏
            100    0.7671  0.0022  ██████████████████████████████████████▍

      Sample 0 at z = 0, with B filled in:

      500 K            400 K            250 K            100 K
      ┌────────────┐   ┌────────────┐   ┌────────────┐   ┌────────────┐
      │▀▀▀   █▄▄▄▀▀│   │▀  ▀▀▀ ██▀█ │   │   ▄████▀█▀ │   │     ▄███   │
      │▄  ▄ █▀▀█▄▄▄│   │█    █▀▄█▀▀▀│   │     ▀▀█▀▀  │   │     ████▄  │
      │█   ▀▀      │   │ ▄ ▄█▄██▄ ▄ │   │     ▄▀     │   │   ▀██████  │
      │█     ▄  ▄▄▄│   │   ▀▀▀▀▀   ▄│   │    ▀ █▄██▄▄│   │█    ▀▀█████│
      │█▄█▄▄ ▄█ ██ │   │▀▄██     ▄  │   │      █████▀│   │       ███▀ │
      │██▄▄▀███ ██▄│   │▄▀ █▄▄ ███ ▄│   │  ▄  ███ ▄█ │   │      █████ │
      └────────────┘   └────────────┘   └────────────┘   └────────────┘

      The ingredients separated fastest between 300 K and 200 K.
      An even mix would start to separate at 314.1 K, given endless room and time.

      """
  })
}

test "the seed decides the results" with scenarios {
  with_tool(() => {
    options = "--size 4 --schedule 300@3"
    first = run_command("{options} --seed 5").stdout
    expect run_command("{options} --seed 5").stdout == first
    expect run_command("{options} --seed 6").stdout.lines()[4] != first.lines()[4]
  })
}

test "the table has no minus zero" with scenarios {
  with_tool(() => {
    run = run_command("--size 12 --schedule 300@0 --seed 136")
    expect run.stdout.lines()[4] == "      300    0.0000  0.0016"
  })
}

// At this size, a sample with just a random mix's number of unlike bonds comes to about -2e-16.
test "the CSV has no minus zero" with scenarios {
  with_tool(() => {
    _ = run_command("--size 11 --schedule 300@0 --seed 3 --out a")
    cells = (read_file("a/clumping.csv") else "").lines()[1].split(',').list()
    expect not cells.has("-0.00000000") and cells.has("0.00000000")
    expect cells.any(cell => cell.starts_with("-0.0"))
  })
}

test "each column of the CSV, and each slice, is its own sample's at its own stage" with scenarios {
  with_tool(() => {
    run = run_command(
      "--size 4 --fraction 0.25 --seed 9 --schedule 400@2,150@1 --sample 41 --out a"
    )
    rows = (read_file("a/clumping.csv") else "").lines()[1..]
      .map(line => line.split(',').map(cell => cell.to_float()))

    // A random mix of 16 B and 48 A has this many unlike bonds, among its 192.
    mixed = 192.0 * 2.0 * 16.0 * 48.0 / (64.0 * 63.0)
    for sample in 0..64 {
      for stage, crystal in plain_run.stages(sample) {
        expect rows[stage][5 + sample] is some(found)
          and (found - (1.0 - F64(crystal.unlike_bonds()) / mixed)).abs() < 1e-8
      }
    }

    stages = plain_run.stages(41)
    expect run.stdout.lines().filter(line => line.starts_with("│")).join("\n")
      == [0, 2].map(y => drawn_line(stages[0], y).pad_end(16) + drawn_line(stages[1], y)).join("\n")
  })
}

test "--compare checks a sample against the plain version" with scenarios {
  with_tool(() => {
    run = run_command("--size 4 --schedule 400:0:200@2 --compare --sample 63")
    expect run.exit_code == 0 and run.stdout.contains("Sample 63 matched the plain version")
    expect run_command("--compare --sample 64") == refusal("--sample: has to be from 0 to 63")
  })
}

test "a large crystal's corner is drawn, and --compare has the last line" with scenarios {
  with_tool(() => {
    run = run_command("--size 37 --fraction 0.2 --schedule 150@3 --sample 63 --compare")
    expect run.exit_code == 0
    expect run.stdout == """
      64 samples of 37 x 37 x 37 sites, each with 40,522 A and 10,131 B
      Attraction 12 meV, seed 1

         kelvin  clumping   error  0 = mixed                            separated = 1
            150    0.2431  0.0003  ████████████▏

      Sample 63 at z = 0 (a corner, 36 sites wide), with B filled in:

      150 K
      ┌────────────────────────────────────┐
      │  ▄ ▀    ▄        ▀   █ ▄  ▄█  █ ▄  │
      │     ██  █▄             ▀▀ ▀▀  ▄    │
      │  ▀   ▀▀▀▀           ▀   █▄  ▄▀  ▄▄▄│
      │  █   ▄  ▄▄  ▄ ▄  ▀▀▀   █    ▀▀     │
      │     ▄█▄    ▄█▀     ▄        ▄ ▄    │
      │     █ █  ▀ ▀█▄   ▀   ▀▀▀  ▄   ▀   ▄│
      │   ▄████ ▄▄▄  ▀         ▄ ▄▄▄▄     ▀│
      │▄ ▄▀▀      █▄    ▄▀▀ ▄█▄  ▀▀▄▄    ▄█│
      │█▀███       █▀▀▀ ▄   █▀▀      ▄█▀ ██│
      │  ███▀       ▀  ▄▀  ▄   ▀         ▀█│
      │▄   ▀ ▀    █▄▄  ▀   ▀▀██▄▄ ▀   ▄ ▄▄▄│
      │   ▄       ▀   ▄▄   ▄▄▄▄        ▀█▄ │
      │ ▄▀▀▀ ▀   ▄▄  ▀▄▄▄▄▄  ▀█           ▀│
      │█▀           ▄ ▀  ██   ▀ ▀▀▀██▀     │
      │       ██                    ▀      │
      │  ▀    ██▄ ▀  ▄  ▀       ▄▄▄     ▀  │
      │  █  ▄▄      ▄▀▀   ▀▀        ▄    ▀ │
      │  ▀                 ▄      ▀ ▀▀▀ █▄▄│
      └────────────────────────────────────┘

      This schedule shows no clear point of separation.
      An even mix would start to separate at 314.1 K, given endless room and time.

      Sample 63 matched the plain version at every site, after every stage.

      """
  })
}

test "a schedule may heat and then cool, in fractions of a kelvin" with scenarios {
  with_tool(() => {
    run = run_command(
      "--size 7 --attraction 0.05 --schedule 0:2.5:1@4,2:0.25:0.75 --sweeps 6 --seed 0"
    )
    expect run.exit_code == 0
    expect run.stdout == """
      64 samples of 7 x 7 x 7 sites, each with 171 A and 172 B
      Attraction 0.05 meV, seed 0

         kelvin  clumping   error  0 = mixed                            separated = 1
              0    0.3646  0.0035  ██████████████████▎
              1    0.3113  0.0039  ███████████████▋
              2    0.1713  0.0048  ████████▋
            2.5    0.1237  0.0046  ██████▏
              2    0.1578  0.0044  ███████▉
           1.25    0.2542  0.0050  ████████████▊
            0.5    0.4554  0.0036  ██████████████████████▊
           0.25    0.5126  0.0029  █████████████████████████▋

      Sample 0 at z = 0, with B filled in:

      0 K             2 K             2 K             0.25 K
      ┌───────┐       ┌───────┐       ┌───────┐       ┌───────┐
      │▀██▀   │       │██▀  ▀ │       │█ █ █▄█│       │█▀  ███│
      │██   ██│       │██   ▄ │       │  ▄ ▄▄ │       │▀   ██▀│
      │█▄   █ │       │▄ █   ▀│       │██▀ ███│       │ ▄▄███▄│
      │▀▀▀    │       │▀▀▀▀ ▀ │       │▀▀▀ ▀▀▀│       │▀▀▀▀▀▀▀│
      └───────┘       └───────┘       └───────┘       └───────┘

      This schedule shows no clear point of separation.
      An even mix would start to separate at 1.3 K, given endless room and time.

      """
  })
}

test "with no attraction, nothing clumps even at zero temperature" with scenarios {
  with_tool(() => {
    run = run_command("--size 6 --attraction 0 --schedule 0@20")
    expect run.exit_code == 0
    expect run.stdout == """
      64 samples of 6 x 6 x 6 sites, each with 108 A and 108 B
      Attraction 0 meV, seed 1

         kelvin  clumping   error  0 = mixed                            separated = 1
              0   -0.0006  0.0045

      Sample 0 at z = 0, with B filled in:

      0 K
      ┌──────┐
      │ ▀ ▀█▀│
      │▄ ▄▀▄█│
      │  █▄ ▀│
      └──────┘

      This schedule shows no clear point of separation.
      An even mix would start to separate at 0.0 K, given endless room and time.

      """
  })
}
