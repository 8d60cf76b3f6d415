fn stages(text: Str) -> Text {
  var listed = List<Text>()
  Schedule.parse(text).each_stage(9, (_, stage) => {
    listed.push("{stage.temperature.text().without_trailing_zeros()}@{stage.sweeps}")
  })

  listed.join(" ")
}

test stages {
  "300"                     => "300@9"
  "300:200:50"              => "300@9 250@9 200@9"
  "100:0:70"                => "100@9 30@9 0@9"
  "0:0.25:0.1@4"            => "0@4 0.1@4 0.2@4 0.25@4"
  "5:5:1"                   => "5@9"
  "999999:1000000:1000000"  => "999999@9 1000000@9"
  "500@0, 400:300:100,0@20" => "500@0 400@9 300@9 0@20"
}

test "the count is the number of stages" (ramps: List<(u8, u8, u8)>) {
  parts = ramps.map(((from, to, step)) => "{from}:{to}:{step}.5")
  schedule = Schedule.parse((parts + ["300"]).join(","))
  var count = 0
  schedule.each_stage(1, (number, _) => {
    count += 1
    expect number == count
  })

  expect schedule.stage_count() == count
}

test "a bad part is named" {
  part = each(
    "",
    "warm",
    "-1",
    "1000001",
    "0.0001",
    "300:200",
    "300:200:0",
    "300:200:-5",
    "1:2:3:4",
    "300@",
    "300@-1",
    "300@1.5",
    "@5",
  )
  expect Schedule.parse("400,{part}") fails InvalidPart { text: part }
}

fn is_refused(text: Str) -> Bool {
  _ = Schedule.parse(text) catch _ { return true }
  false
}

type Group = Int where 0 <= it <= 999

// With 100 or more after it, as in 300@1,500, a comma can't be told from one between two parts.
test "a number with a comma is refused anywhere, if it shows" (thousands: Group, rest: Group) {
  form = each("N", "N@5", "300@N", "N:100:50", "500:N:50", "500:100:N", "500:100:20@N")
  (before, after) = each(("", ""), ("0,", ",0.5"))
  space = each("", " ", "  ")
  number = 1000 * max(thousands, 1) + rest

  expect not is_refused(before + form.replace("N", "{number}") + after)
  if rest < 100 {
    written = number.with_commas().replace(",", ",{space}")
    expect is_refused(before + form.replace("N", written) + after)
  }
}

test "zeros that don't begin a part, or have no digit after them, are valid" {
  expect stages("0,0.05, 0@050,0:010:010") == "0@9 0.05@9 0@50 0@9 10@9"
}
