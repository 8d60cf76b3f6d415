// What's kept of one cooling, to be searched for a point of separation.
import ./experiment { Reading }
import ./physics { Kelvin }

// A reading without its samples' own numbers, which a long cooling has no room for.
pub data Summary { temperature: Kelvin, mean: F64, error: F64 }

// The temperatures that a point of separation lies between.
pub data Interval { warmer: Kelvin, colder: Kelvin }

// The last reading at each temperature, from the warmest down.
pub type Cooling { pub readonly summaries: List<Summary> }

pub fn Cooling.new() -> Cooling { Cooling { summaries: [] } }

pub fn Cooling.add(edit self, reading: Reading) {
  if @summaries.last()?.temperature == reading.temperature { _ = @summaries.pop() }
  @summaries.push(Summary {
    temperature: reading.temperature,
    mean: reading.mean(),
    error: reading.error(),
  })
}
