// The point of separation without --threshold.
import server/scenarios
import ../main { conclusion_of, with_tool }

// Three atoms of B are as mixed at 300 K as at 310 K, so the readings differ only by chance.
test "a mix that doesn't separate has no point of separation, however fine the steps"
    with scenarios {
  with_tool(() => {
    expect conclusion_of("--size 5 --fraction 0.024 --schedule 310:300:0.01 --sweeps 10")
      == "This schedule shows no clear point of separation."
  })
}

test "a very dilute mix has no point of separation" with scenarios {
  with_tool(() => {
    expect conclusion_of("--size 12 --fraction 0.002 --sweeps 1 --schedule 500:100:10")
      == "This schedule shows no clear point of separation."
  })
}

test "measuring the starting mix doesn't hide the point of separation" with scenarios {
  with_tool(() => {
    for start in ["", "470@0,"] {
      expect conclusion_of("--size 8 --schedule {start}460:100:40 --sweeps 100")
        == "The ingredients separated fastest between 260 K and 180 K."
    }
  })
}

test "heating first doesn't hide the point of separation" with scenarios {
  with_tool(() => {
    expect conclusion_of("--size 12 --schedule 300,500:100:50 --sweeps 100")
      == "The ingredients separated fastest between 250 K and 200 K."
  })
}

test "a change of sweeps isn't taken for the point of separation" with scenarios {
  options = each(
    "--size 16 --fraction 0.01 --schedule 310@0,305@0,300:280:5 --sweeps 100",
    "--size 12 --schedule 500:200:50@5,150@1000,100:50:50@5",
  )
  with_tool(() => {
    expect conclusion_of(options) == "This schedule shows no clear point of separation."
  })
}

test "uneven steps can still find the point of separation" with scenarios {
  with_tool(() => {
    expect conclusion_of("--size 24 --sweeps 3 --schedule 400,399,375:50:25")
      == "The ingredients separated fastest between 200 K and 150 K."
  })
}

test "a cooling has its point wherever it is in the schedule, and however it's written"
    with scenarios {
  (stages, range) = each(
    ("500@300,450:100:50,0@10", "300 K and 200 K"),
    ("500:100:50@10,500:100:50@300", "250 K and 150 K"),
    ("500:250:50,250:100:25@100", "300 K and 225 K"),
  )
  with_tool(() => {
    expect conclusion_of("--size 12 --schedule {stages} --sweeps 100")
      == "The ingredients separated fastest between {range}."
  })
}
