fn stages(text: Str) -> Text {
  var listed = List<Text>()
  Schedule.parse(text).each_stage(9, stage => {
    listed.push("{stage.temperature.text().without_trailing_zeros()}@{stage.sweeps}")
  })

  listed.join(" ")
}

test stages {
  "300"                     => "300@9"
  "300:200:50"              => "300@9 250@9 200@9"
  "100:0:70"                => "100@9 30@9 0@9"
  "0:0.25:0.1@4"            => "0@4 0.1@4 0.2@4 0.25@4"
  "5:5:1"                   => "5@9"
  "999999:1000000:1000000"  => "999999@9 1000000@9"
  "500@0, 400:300:100,0@20" => "500@0 400@9 300@9 0@20"
}

test "the count is the number of stages" (ramps: List<(u8, u8, u8)>) {
  parts = ramps.map(((from, to, step)) => "{from}:{to}:{step}.5")
  schedule = Schedule.parse((parts + ["300"]).join(","))
  var count = 0
  schedule.each_stage(1, _ => { count += 1 })
  expect schedule.stage_count() == count
}

test "a bad part is named" {
  part = each(
    "",
    "warm",
    "-1",
    "1000001",
    "0.0001",
    "300:200",
    "300:200:0",
    "300:200:-5",
    "1:2:3:4",
    "300@",
    "300@-1",
    "300@1.5",
    "@5",
  )
  expect Schedule.parse("400,{part}") fails InvalidPart { text: part }
}
