// What --film prints and saves.
import server/scenarios { read_file, read_file_bytes, run_command }
import ../main { refusal, with_tool }
import ../plain_film
import ./plain_run

test "--film: an even mix's domains widen as it cools, until some are capped" with scenarios {
  with_tool(() => {
    run = run_command("--film --size 12 --schedule 500:100:50 --sweeps 100")
    expect run.exit_code == 0
    expect run.stdout == """
      64 samples of 12 x 12 x 12 sites, each with 864 A and 864 B
      Attraction 12 meV, seed 1

         kelvin  clumping   error   width  A path  B path  A live  B live  usable
            500    0.1512  0.0018    1.42      64      64  0.9885  0.9880  0.9882
            450    0.1722  0.0023    1.52      64      64  0.9875  0.9877  0.9876
            400    0.2006  0.0020    1.63      64      64  0.9873  0.9884  0.9878
            350    0.2376  0.0028    1.82      64      64  0.9878  0.9871  0.9874
            300    0.3203  0.0036    2.39      64      64  0.9855  0.9861  0.9858
            250    0.4692  0.0040    3.68      64      64  0.9841  0.9821  0.9831
            200    0.6215  0.0037   >4.64      64      62  0.9893  0.9748  0.9801
            150    0.7231  0.0026   >5.08      62      61  0.9831  0.9721  0.9732
            100    0.7671  0.0022   >5.19      61      61  0.9725  0.9741  0.9675

      Sample 0 at z = 0, with B filled in:

      500 K            400 K            250 K            100 K
      ┌────────────┐   ┌────────────┐   ┌────────────┐   ┌────────────┐
      │▀▀▀   █▄▄▄▀▀│   │▀  ▀▀▀ ██▀█ │   │   ▄████▀█▀ │   │     ▄███   │
      │▄  ▄ █▀▀█▄▄▄│   │█    █▀▄█▀▀▀│   │     ▀▀█▀▀  │   │     ████▄  │
      │█   ▀▀      │   │ ▄ ▄█▄██▄ ▄ │   │     ▄▀     │   │   ▀██████  │
      │█     ▄  ▄▄▄│   │   ▀▀▀▀▀   ▄│   │    ▀ █▄██▄▄│   │█    ▀▀█████│
      │█▄█▄▄ ▄█ ██ │   │▀▄██     ▄  │   │      █████▀│   │       ███▀ │
      │██▄▄▀███ ██▄│   │▄▀ █▄▄ ███ ▄│   │  ▄  ███ ▄█ │   │      █████ │
      └────────────┘   └────────────┘   └────────────┘   └────────────┘

      The ingredients separated fastest between 300 K and 200 K.
      An even mix would start to separate at 314.1 K, given endless room and time.

      """
  })
}

test "--film: a scarce ingredient joins up, and then breaks into islands" with scenarios {
  with_tool(() => {
    run = run_command(
      "--film --size 17 --fraction 0.27 --schedule 200@0,200@20,200@1000,0@20 --reach 2"
    )
    expect run.exit_code == 0
    expect run.stdout == """
      64 samples of 17 x 17 x 17 sites, each with 3,586 A and 1,327 B
      Attraction 12 meV, seed 1

         kelvin  clumping   error   width  A path  B path  A live  B live  usable
            200    0.0019  0.0011    0.90      64       2  0.9996  0.1760  0.3016
            200    0.3720  0.0015    2.13      64      64  0.9997  0.9295  0.9697
            200    0.6522  0.0026    5.17      64      34  0.9976  0.7201  0.5931
              0    0.7394  0.0019    5.19      64      35  0.9997  0.7512  0.5892

      Sample 0 at z = 0, with B filled in:

      200 K                 200 K
      ┌─────────────────┐   ┌─────────────────┐
      │▀█  ▀ █  ▀▄ ▀██▀▄│   │    █▀▀  ▄    ▀  │
      │ ▀▀ █▀▄  ▀▀ █ ▄ ▄│   │    ▄▄   █ ▄▄▄▄  │
      │ ▀ ▄ █ ▀ █▀▀▀█▀ ▄│   │█   ██▀▀▀ ██▀▀▀  │
      │ █ ▀█  ▄    ▀ ▄  │   │   ▄██▀    ▀ ▄   │
      │      ▄ ▀ ▀ ▄ ▄▀ │   │▀   ▀▀ ▄▄  ▄█▀   │
      │▄ ▀  ▄▀ ▄▄▄▀▀▄▀▄▀│   │ █▄█▄  ██▀   ▄   │
      │  ▀▄▀▄▀    ▀▄ ▀  │   │▄▀▀▀  ▄ ▄█▄   ▀ ▄│
      │▄█    ▄▀  ▀▀▄▄▀▄█│   │██    ▄    ▀  ███│
      │  ▀       ▀▀ ▀  ▀│   │▀▀ ▀            ▀│
      └─────────────────┘   └─────────────────┘

      200 K                 0 K
      ┌─────────────────┐   ┌─────────────────┐
      │  ██ ▄           │   │ ▀██▄            │
      │    ▀            │   │   ▀▀            │
      │▄    ▀▀       ▄▄ │   │                 │
      │            ▄▄██ │   │     ▀      ▄███▄│
      │▄             ███│   │▄            ████│
      │██            ▄▀█│   │█▄             ▀█│
      │█▄▄█       ▀   ▄█│   │███▄          ▄▄█│
      │███          ▀▀▀█│   │███▀         ▀▀▀█│
      │ ▀▀▀▀            │   │▀▀▀▀            ▀│
      └─────────────────┘   └─────────────────┘

      This schedule shows no clear point of separation.
      An even mix would start to separate at 314.1 K, given endless room and time.

      """
  })
}

test "--film: with no reach, only the junctions' own atoms are usable" with scenarios {
  with_tool(() => {
    run = run_command(
      "--film --size 7 --fraction 0.7 --schedule 300@0,0@30,900@10 --reach 0 --seed 5"
    )
    expect run.exit_code == 0
    expect run.stdout == """
      64 samples of 7 x 7 x 7 sites, each with 103 A and 240 B
      Attraction 12 meV, seed 5

         kelvin  clumping   error   width  A path  B path  A live  B live  usable
            300    0.0032  0.0035    0.90      20      64  0.4927  0.9993  0.4784
              0    0.4307  0.0032   >1.93      62      64  0.9897  1.0000  0.7136
            900    0.0718  0.0043    1.00      36      64  0.6124  0.9998  0.5652

      Sample 0 at z = 0, with B filled in:

      300 K           0 K             900 K
      ┌───────┐       ┌───────┐       ┌───────┐
      │██▄███▄│       │▀██▄█▄▀│       │ ▄ █▀█▀│
      │▄ ███▀ │       │ ▀████ │       │██▄▄  █│
      │▄▄█▄▄██│       │███▀███│       │▄█▄▄█▄▄│
      │▀ ▀ ▀ ▀│       │▀▀▀   ▀│       │▀▀▀▀▀ ▀│
      └───────┘       └───────┘       └───────┘

      This schedule shows no clear point of separation.
      An even mix would start to separate at 314.1 K, given endless room and time.

      """
  })
}

test "--film: with a long reach, an atom still needs a junction" with scenarios {
  with_tool(() => {
    run = run_command("--film --size 8 --schedule 400@20,240@60,200@3000 --reach 1000000")
    expect run.exit_code == 0
    expect run.stdout == """
      64 samples of 8 x 8 x 8 sites, each with 256 A and 256 B
      Attraction 12 meV, seed 1

         kelvin  clumping   error   width  A path  B path  A live  B live  usable
            400    0.1950  0.0042    1.61      64      64  0.9888  0.9901  0.9894
            240    0.4271  0.0062   >3.11      64      63  0.9880  0.9878  0.9879
            200    0.6172  0.0046   >4.00      41      39  0.8657  0.8609  0.8539

      Sample 0 at z = 0, with B filled in:

      400 K           240 K           200 K
      ┌────────┐      ┌────────┐      ┌────────┐
      │█▀  ▄█▄ │      │        │      │    ██▄ │
      │   ▄██▀█│      │█  ▄▄█ █│      │     ▀▄▄│
      │▀█▄▄█▀▀▀│      │▀ ▄█████│      │    ▄▄  │
      │█▄▄▀   ▄│      │███    ▀│      │   ▀██  │
      └────────┘      └────────┘      └────────┘

      This schedule shows no clear point of separation.
      An even mix would start to separate at 314.1 K, given endless room and time.

      """
  })
}

test "--film: a lone atom is live only on its electrode" with scenarios {
  with_tool(() => {
    run = run_command("--film --size 3 --fraction 0.04 --schedule 300@0,300@5 --reach 1")
    expect run.exit_code == 0
    expect run.stdout == """
      64 samples of 3 x 3 x 3 sites, each with 26 A and 1 B
      Attraction 12 meV, seed 1

         kelvin  clumping   error   width  A path  B path  A live  B live  usable
            300    0.0000  0.0000    0.90      64       0  1.0000  0.3750  0.2083
            300    0.0000  0.0000    0.90      64       0  1.0000  0.2969  0.1649

      Sample 0 at z = 0, with B filled in:

      300 K           300 K
      ┌───┐           ┌───┐
      │   │           │   │
      │   │           │   │
      └───┘           └───┘

      This schedule shows no clear point of separation.
      An even mix would start to separate at 314.1 K, given endless room and time.

      """
  })
}

test "--reach needs --film, and --film a size of at most 512" with scenarios {
  with_tool(() => {
    expect run_command("--size 8 --schedule 300@1 --reach 5")
      == refusal("--reach has no effect without --film")
    expect run_command("--film --size 513 --schedule 300@0")
      == refusal("--film needs too much memory above --size 512")
  })
}

test "--reach is any whole number from 0 up, and 5 by default" with scenarios {
  with_tool(() => {
    options = "--film --size 9 --fraction 0.1 --schedule 300@0"
    outputs = ["4", "5", "6", "729"].map(reach => run_command("{options} --reach {reach}").stdout)
    expect Set.of(outputs).size == 4
    expect run_command(options).stdout == outputs[1]
    expect run_command("{options} --reach 18446744073709551616").stdout == outputs[3]
    for reach in ["-1", "1.5", "far"] {
      expect run_command("{options} --reach {reach}")
        == refusal("--reach must be a whole number, 0 or more")
    }
  })
}

test "each row of film.csv is its own sample's at its own stage" with scenarios {
  with_tool(() => {
    _ = run_command(
      "--film --reach 1 --size 4 --fraction 0.25 --seed 9 --schedule 400@2,150@1 --out a"
    )
    lines = (read_file("a/film.csv") else "").lines()
    expect lines.size == 1 + 2 * 64
    expect lines[0] == "stage,kelvin,sample,width,capped,a_path,b_path,a_live,b_live,usable"
    for sample in 0..64 {
      for stage, crystal in plain_run.stages(sample) {
        (width, is_capped) = plain_film.width(crystal)
        expected = plain_film.paths_and_shares(crystal, 1)
        expect lines[1 + 64 * stage + sample].split(',').map(cell => "{cell}") == [
          "{stage + 1}",
          "{[400, 150][stage]}",
          "{sample}",
          width.to_fixed(8),
          "{Int(is_capped)}",
          "{Int(expected.has_a_path)}",
          "{Int(expected.has_b_path)}",
          expected.a_live.to_fixed(8),
          expected.b_live.to_fixed(8),
          expected.usable.to_fixed(8),
        ]
      }
    }
  })
}

// The table's row for this stage is `>4.00  41  39`.
test "film.csv marks the samples that are capped, and those that have each path" with scenarios {
  with_tool(() => {
    _ = run_command("--film --size 8 --schedule 400@20,240@60,200@3000 --out a")
    rows = (read_file("a/film.csv") else "").lines()
      .last_items(64)
      .map(line => line.split(',').map(cell => "{cell}"))
    expect rows.all(row => row[3] == "4.00000000" and row[4] == "1")
    expect rows.count(row => row[5] == "1") == 41 and rows.count(row => row[6] == "1") == 39
  })
}

test "--film only looks" with scenarios {
  with_tool(() => {
    options = "--size 6 --fraction 0.3 --schedule 500:0:250 --sweeps 5 --compare"
    without = run_command("{options} --out a").stdout.lines().map(line => "{line}")
    judged = run_command("{options} --out b --film").stdout.lines().map(line => "{line}")
    expect judged[..3] == without[..3] and judged[7..] == without[7..]
    for i in 3..7 { expect judged[i][..27] == without[i][..27] }
    for name in ["clumping.csv", "001-500K.png", "002-250K.png", "003-0K.png"] {
      expect read_file_bytes("a/{name}") is some(file) and read_file_bytes("b/{name}") == file
    }

    expect read_file("a/film.csv") is none and read_file_bytes("a/side-001-500K.png") is none
    expect read_file_bytes("b/side-001-500K.png") is not none
  })
}
