// The table, the slices and clumping.csv show what was simulated.
import server/scenarios { read_file, run_command }
import ../main { refusal, with_tool }
import ../plain { Crystal, Site }
import ./plain_run

fn drawn_line(crystal: Crystal, y: Int) -> Text {
  var line = "│"
  for x in 0..4 {
    upper = crystal.holds_b(Site { x, y, z: 0 })
    lower = crystal.holds_b(Site { x, y: y + 1, z: 0 })
    line.add([" ", "▄", "▀", "█"][2 * Int(upper) + Int(lower)])
  }

  line + "│"
}

test "it prints a row for each temperature" with scenarios {
  with_tool(() => {
    run = run_command("--size 3 --fraction 0.07 --schedule 0.5:0:0.5 --sweeps 100")
    expect run.exit_code == 0
    expect run.stdout.starts_with("""
      64 samples of 3 x 3 x 3 sites, each with 25 A and 2 B
      Attraction 12 meV, seed 1

         kelvin  clumping   error  0 = mixed                            separated = 1
            0.5    0.1333  0.0000  ██████▋
              0    0.1333  0.0000  ██████▋
      """)
  })
}

test "the seed decides the results" with scenarios {
  with_tool(() => {
    options = "--size 4 --schedule 300@3"
    first = run_command("{options} --seed 5").stdout
    expect run_command("{options} --seed 5").stdout == first
    expect run_command("{options} --seed 6").stdout.lines()[4] != first.lines()[4]
  })
}

test "the table has no minus zero" with scenarios {
  with_tool(() => {
    run = run_command("--size 12 --schedule 300@0 --seed 136")
    expect run.stdout.lines()[4] == "      300    0.0000  0.0016"
  })
}

// At this size, a sample with just a random mix's number of unlike bonds comes to about -2e-16.
test "the CSV has no minus zero" with scenarios {
  with_tool(() => {
    _ = run_command("--size 11 --schedule 300@0 --seed 3 --out a")
    cells = (read_file("a/clumping.csv") else "").lines()[1].split(',').list()
    expect not cells.has("-0.00000000") and cells.has("0.00000000")
    expect cells.any(cell => cell.starts_with("-0.0"))
  })
}

test "each column of the CSV, and each slice, is its own sample's at its own stage" with scenarios {
  with_tool(() => {
    run = run_command(
      "--size 4 --fraction 0.25 --seed 9 --schedule 400@2,150@1 --sample 41 --out a"
    )
    rows = (read_file("a/clumping.csv") else "").lines()[1..]
      .map(line => line.split(',').map(cell => cell.to_float()))

    // A random mix of 16 B and 48 A has this many unlike bonds, among its 192.
    mixed = 192.0 * 2.0 * 16.0 * 48.0 / (64.0 * 63.0)
    for sample in 0..64 {
      for stage, crystal in plain_run.stages(sample) {
        expect rows[stage][5 + sample] is some(found)
          and (found - (1.0 - F64(crystal.unlike_bonds()) / mixed)).abs() < 1e-8
      }
    }

    stages = plain_run.stages(41)
    expect run.stdout.lines().filter(line => line.starts_with("│")).join("\n")
      == [0, 2].map(y => drawn_line(stages[0], y).pad_end(16) + drawn_line(stages[1], y)).join("\n")
  })
}

test "--compare checks a sample against the plain version" with scenarios {
  with_tool(() => {
    run = run_command("--size 4 --schedule 400:0:200@2 --compare --sample 63")
    expect run.exit_code == 0 and run.stdout.contains("Sample 63 matched the plain version")
    expect run_command("--compare --sample 64") == refusal("--sample: has to be from 0 to 63")
  })
}
