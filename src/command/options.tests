// Which options and schedules are refused. --film and --threshold have their own files.
import server/scenarios { run_command }
import ../main { refusal, with_tool }

test "options that make no sense are refused" with scenarios {
  with_tool(() => {
    expect run_command("--size 2") == refusal("--size: has to be from 3 to 1024")
    expect run_command("--size 1025") == refusal("--size: has to be from 3 to 1024")
    expect run_command("--fraction 1") == refusal("--fraction: has to be between 0 and 1")
    expect run_command("--attraction -1") == refusal("--attraction: can't be negative")
    expect run_command("--sweeps -1") == refusal("--sweeps: can't be negative")
    for fraction in ["0.01", "0.99"] {
      expect run_command("--size 3 --fraction {fraction}")
        == refusal("--fraction leaves no atoms of one ingredient at this --size")
    }

    run = run_command("--schedule 300,3:4")
    expect run.exit_code == 2 and run.stderr.contains("the part 3:4 of --schedule")

    no_step = run_command("--size 8 --schedule 300,500:100:0")
    expect no_step.exit_code == 2 and no_step.stdout == ""
    expect no_step.stderr.contains("the part 500:100:0 of --schedule")
  })
}

test "a comma in a number of --schedule is refused" with scenarios {
  stages = each("500:100:20@1,000", "1,000:100:50", "100:1,000:50", "'300@1, 050'")
  with_tool(() => {
    run = run_command("--size 8 --schedule {stages}")
    expect run.exit_code == 2 and run.stdout == ""
    expect run.stderr.contains("--schedule") and run.stderr.contains("without commas")
  })
}

test "a part of --schedule may still be 0, begin with 0. or follow a number" with scenarios {
  with_tool(() => {
    run = run_command("--size 8 --sweeps 3 --schedule 300@1,500,0.5,0@50,0")
    expect run.exit_code == 0
    expect run.stdout.lines()[4..10] == [
      "      300    0.1362  0.0024  ██████▊",
      "      500    0.1406  0.0031  ███████",
      "      0.5    0.3793  0.0022  ███████████████████",
      "        0    0.4892  0.0030  ████████████████████████▌",
      "        0    0.4894  0.0030  ████████████████████████▌",
      "",
    ]
  })
}
