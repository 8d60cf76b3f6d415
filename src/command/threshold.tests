// The point of separation with --threshold.
import server/scenarios { read_file, read_file_bytes, run_command }
import ../main { conclusion_in, conclusion_of, refusal, with_tool }

test "--threshold: the point is where clumping reaches it" with scenarios {
  with_tool(() => {
    run = run_command("--size 16 --schedule 400:200:20 --sweeps 200 --threshold 0.33")
    expect run.exit_code == 0
    expect run.stdout == """
      64 samples of 16 x 16 x 16 sites, each with 2,048 A and 2,048 B
      Attraction 12 meV, seed 1

         kelvin  clumping   error  0 = mixed                            separated = 1
            400    0.2016  0.0015  ██████████▏
            380    0.2199  0.0016  ███████████
            360    0.2366  0.0018  ███████████▉
            340    0.2569  0.0017  ████████████▉
            320    0.2920  0.0022  ██████████████▋
            300    0.3395  0.0022  █████████████████
            280    0.4059  0.0028  ████████████████████▎
            260    0.4971  0.0037  ████████████████████████▉
            240    0.5795  0.0029  █████████████████████████████
            220    0.6532  0.0027  ████████████████████████████████▋
            200    0.7169  0.0027  ███████████████████████████████████▉

      Sample 0 at z = 0, with B filled in:

      400 K                340 K
      ┌────────────────┐   ┌────────────────┐
      │ ███ █▄ ▄▄ █▀▀  │   │  ▀▀▀██▄  ▀     │
      │ █  █ ██▀█▄██ ▄ │   │█    ▀ ▄▄█▄▀▀▀ ▀│
      │█▀  ▀███ ▀▀█  ▀█│   │▀     ▄▀▄▄ ▄█ ▄▀│
      │▀█▄  ▀▄▄▄  ▄ ▀▄█│   │  ▄▄ ▀ ▄ █▄▄▄ ▄▀│
      │▄▄▀▀   ▀█     █▄│   │██ ▀▄ █  ████ ▄█│
      │██▄▄▄▄   ▄    ▄▀│   │▄█▄▄█▄▀█▄▄  ██▀█│
      │█▄▄ ██ ▄█ ▀█▄███│   │  ▀▀ ▀███████▄ ▀│
      │▀▄      ▀ █▄█▄▀▀│   │ ▀ ███ ▀▄  ▀█ ▄ │
      └────────────────┘   └────────────────┘

      280 K                200 K
      ┌────────────────┐   ┌────────────────┐
      │██    ▀▀   ▀████│   │   ▄▄▄▄▄██   ▄▄ │
      │█▀▄█▄▄▄▄▄   ████│   │▄▄▄▄▄███████▄██▄│
      │█▄▄████▄▄   ▀█▀▀│   │████████████▀▀▀█│
      │███████▀▄ ▄▄ ▀██│   │▀█████ ██    ▄██│
      │██ ▀▀██ █▄▀▄████│   │████▄█▄█▄     ▄▀│
      │██▄██▀  █▀  ▀█▄█│   │ ▀▀▀▀  ▀▀▀      │
      │███   ▀     ▀▀█▄│   │                │
      │██           ▄██│   │                │
      └────────────────┘   └────────────────┘

      The ingredients separated between 320 K and 300 K, where clumping reached 0.33.
      An even mix would start to separate at 314.1 K, given endless room and time.

      """
  })
}

test "--threshold: it works with --film and --compare" with scenarios {
  with_tool(() => {
    run = run_command(
      "--size 10 --fraction 0.3 --schedule 600:400:50,362.5 --sweeps 40 --film --compare --threshold 0.170"
    )
    expect run.exit_code == 0
    expect run.stdout == """
      64 samples of 10 x 10 x 10 sites, each with 700 A and 300 B
      Attraction 12 meV, seed 1

         kelvin  clumping   error   width  A path  B path  A live  B live  usable
            600    0.1023  0.0027    1.08      64      51  0.9994  0.7110  0.9001
            550    0.1190  0.0025    1.18      64      49  0.9992  0.6930  0.8769
            500    0.1274  0.0024    1.25      64      52  0.9994  0.7457  0.9053
            450    0.1490  0.0028    1.38      64      56  0.9994  0.7642  0.9161
            400    0.1649  0.0031    1.47      64      53  0.9993  0.7704  0.9147
          362.5    0.1942  0.0030    1.60      64      59  0.9994  0.8127  0.9316

      Sample 0 at z = 0, with B filled in:

      600 K           550 K           450 K           362.5 K
      ┌──────────┐    ┌──────────┐    ┌──────────┐    ┌──────────┐
      │ ▄▄▀▀▀█   │    │▄ ▄  ▄ ▀█▄│    │ ▄ ▄██  ▀█│    │█▄     ███│
      │▀▀▄▄██  ▄ │    │▀ ▀█ █ ▄ ▀│    │█ ██ ▀  ▀█│    │  █       │
      │▀    ▄  ▀▀│    │▄    ▀█ █▄│    │█▀▄  ▀    │    │ ▀        │
      │▄ ▀  ▄▄   │    │  ▄ ▀▄▄ █ │    │ ▄▄ ▄▄ ▄  │    │▀       ▄▄│
      │   ▀  ▄   │    │▀     ▄▄█ │    │     ▄█▀  │    │▄ ▀    ▄▄█│
      └──────────┘    └──────────┘    └──────────┘    └──────────┘

      The ingredients separated between 400 K and 362.5 K, where clumping reached 0.17.
      An even mix would start to separate at 314.1 K, given endless room and time.

      Sample 0 matched the plain version at every site, after every stage.

      """
  })
}

// The mean at 350 K is a little under 0.241.
test "--threshold goes by the mean as it's printed" with scenarios {
  with_tool(() => {
    run = run_command("--size 12 --schedule 400:200:50 --sweeps 50 --seed 17 --threshold 0.241")
    expect run.stdout.lines()[5].starts_with("      350    0.2410 ")
    expect conclusion_in(run)
      == "The ingredients separated between 400 K and 350 K, where clumping reached 0.241."
  })
}

test "--threshold counts the last reading at a repeated temperature" with scenarios {
  with_tool(() => {
    expect conclusion_of("--size 12 --schedule 500,250,250,250,200 --sweeps 10 --threshold 0.35")
      == "The ingredients separated between 500 K and 250 K, where clumping reached 0.35."
  })
}

test "--threshold finds no point if clumping stays below it, or is never below it" with scenarios {
  options = each("500:100:50 --threshold 0.999", "250:100:50 --threshold 0.3")
  with_tool(() => {
    expect conclusion_of("--size 12 --sweeps 100 --schedule {options}")
      == "This schedule shows no clear point of separation."
  })
}

test "--threshold takes its point from the earliest cooling that rises to it" with scenarios {
  with_tool(() => {
    options = "--size 12 --sweeps 100 --threshold 0.3 --schedule"
    for stages in ["400,250@200", "200@0,250"] {
      expect conclusion_of("{options} {stages}")
        == "This schedule shows no clear point of separation."
    }

    expect conclusion_of("{options} 200@0,250,900,240,800,230")
      == "The ingredients separated between 900 K and 240 K, where clumping reached 0.3."
  })
}

test "--threshold doesn't count a rise just where the sweeps change" with scenarios {
  with_tool(() => {
    run = run_command("--size 12 --schedule 400@100,250@200 --threshold 0.33")
    expect run.stdout.lines()[4].starts_with("      400    0.2043 ")
    expect run.stdout.lines()[5].starts_with("      250    0.4783 ")
    expect conclusion_in(run) == "This schedule shows no clear point of separation."
  })
}

test "--threshold changes one line, and no file" with scenarios {
  extra = each("", " --film --compare")
  with_tool(() => {
    options = "--size 6 --schedule 500:0:250 --sweeps 20{extra}"
    without = run_command("{options} --out a")
    chosen = run_command("{options} --out b --threshold 0.2")
    expect chosen.exit_code == 0 and chosen.stdout != without.stdout
    expect chosen.stdout == without.stdout.replace(
      "This schedule shows no clear point of separation.",
      "The ingredients separated between 500 K and 250 K, where clumping reached 0.2.",
    )
    expect read_file("b/clumping.csv") is not none
    for name in ["clumping.csv", "film.csv"] {
      expect read_file("b/{name}") == read_file("a/{name}")
    }

    for picture in ["001-500K.png", "002-250K.png", "003-0K.png"] {
      for name in [picture, "side-{picture}"] {
        expect read_file_bytes("b/{name}") == read_file_bytes("a/{name}")
      }
    }
  })
}

test "--threshold is above 0 and below 1, with at most three decimals" with scenarios {
  with_tool(() => {
    options = "--size 8 --schedule 300@1 --threshold"
    for level in ["0.001", "0.999", "0.3300"] {
      expect run_command("{options} {level}").exit_code == 0
    }

    for level in ["0", "1", "1.001", "-0.5"] {
      expect run_command("{options} {level}") == refusal("--threshold: has to be between 0 and 1")
    }

    for level in ["0.3305", "0.0001", "0.9999", "nan", "33%", "0,33"] {
      expect run_command("{options} {level}")
        == refusal("--threshold has to be a number with at most 3 decimal places")
    }

    expect run_command("--help").stdout.contains("--threshold X")
  })
}
