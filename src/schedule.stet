// A cooling schedule, such as 500@2000,480:200:20,0.
import ./physics { Kelvin }

pub type Sweeps = Int where it >= 0, "can't be negative"

// Goes from one temperature to the other, either down or up. The last step is cut short if need be.
data Ramp { from: Kelvin, to: Kelvin, step: Kelvin, sweeps: Sweeps? } where step > 0

pub type Schedule { ramps: List<Ramp> }

// A time spent at one temperature.
pub data Stage { temperature: Kelvin, sweeps: Sweeps }

pub data InvalidPart { text: Text }

// A part that begins like the 000 of 1,000.
pub data SplitNumber { text: Text }

// Each part is T or FROM:TO:STEP, and may end in @SWEEPS.
pub fn Schedule.parse(text: Str) -> Schedule {
  // This comes first, since the comma in 100:1,000:50 also spoils the part before it.
  for part in text.split(',') {
    if part.trim().bytes is ['0', '0'..='9', ..] { fail SplitNumber { text: part } }
  }

  var ramps = List<Ramp>()
  for part in text.split(',') {
    ramps.push(parse_ramp(part.trim()) else fail InvalidPart { text: part })
  }

  Schedule { ramps }
}

// Passes each stage with its number, from 1. `sweeps` is for the parts that didn't give their own.
pub fn Schedule.each_stage<E>(self, sweeps: Sweeps, visit: fn(Int, Stage) fails E) {
  var number = 0
  for ramp in @ramps {
    var temperature = ramp.from
    loop {
      number += 1
      visit(number, Stage { temperature, sweeps: ramp.sweeps else sweeps })
      if temperature == ramp.to { break }
      temperature = ramp.after(temperature)
    }
  }
}

pub fn Schedule.stage_count(self) -> Int {
  @ramps.sum(ramp => 1 + (ramp.from.units - ramp.to.units).abs().ceil_div(ramp.step.units))
}

fn Ramp.after(self, temperature: Kelvin) -> Kelvin {
  if temperature > @to { max(temperature - @step, @to) } else { min(temperature + @step, @to) }
}

fn parse_ramp(part: Str) -> Ramp? {
  (temperatures, count) = part.cut('@')
  sweeps: Sweeps? = if count is some(digits) { try Sweeps.of(try digits.to_int()) } else { none }
  match temperatures.split(':').list() {
    [only] => {
      temperature = try parse_kelvin(only)
      Ramp { from: temperature, to: temperature, step: 1, sweeps }
    }
    [from, to, gap] => {
      step = try parse_kelvin(gap)
      if step == 0 { return none }
      Ramp { from: try parse_kelvin(from), to: try parse_kelvin(to), step, sweeps }
    }
    else => none
  }
}

fn parse_kelvin(text: Str) -> Kelvin? { Kelvin.of(try physics.Thousandths.read(text)) }
