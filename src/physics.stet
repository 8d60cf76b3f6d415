// The model: a cubic crystal whose faces wrap around, with an atom of A or B on each site. Its
// energy is the attraction times the number of bonds that join unlike neighbors.

// The number of sites along an edge. Below 3, a site's six neighbors wouldn't all be different
// sites. At 1024, the samples take 8 GiB.
pub type Edge = Int where 3 <= it <= 1024, "has to be from 3 to 1024"

pub type Axis = x | y | z

// A sample's number is its bit's position in each word.
pub const sample_count = 64
pub type Sample = Int where 0 <= it < sample_count, "has to be from 0 to 63"

pub type Thousandths = Decimal(3)
pub type Kelvin = Thousandths where 0 <= it <= 1_000_000

// In meV.
pub type Attraction = Thousandths where 0 <= it, "can't be negative"

const boltzmann_mev_per_kelvin = 0.086_173_332_62

// A swap is decided by a random u32, so a chance is a number of ways out of 2^32.
pub const even_chance: u32 = 1 << 31

// A swap turns each of ten bonds from like to unlike or back, so it adds 2 * steps unlike bonds,
// where steps is from -5 to 5. `uphill[steps - 1]` is the chance of accepting one that adds some.
// Its reverse is refused with that same chance, and one that adds none has an even chance.
pub data Chances { uphill: [u32; 5] }

// Kawasaki's rule, which is 1 / (1 + exp(rise in energy / kT)).
pub fn Chances.new(attraction: Attraction, temperature: Kelvin) -> Chances {
  claim if temperature == 0 and attraction > 0 { result.uphill == [0, 0, 0, 0, 0] }

  // With no attraction, no swap changes the energy, even at zero temperature.
  if attraction == 0 { return Chances { uphill: [even_chance; 5] } }
  if temperature == 0 { return Chances { uphill: [0; 5] } }

  bond_over_kt = F64(attraction.units) / (boltzmann_mev_per_kelvin * F64(temperature.units))
  var uphill = [u32(0); 5]
  for steps in 1..=5 {
    ways = F64(1 << 32) / (1.0 + (F64(2 * steps) * bond_over_kt).exp())
    uphill[steps - 1] = u32(ways.to_int() else panic("a chance is from 0 to a half"))
  }

  Chances { uphill }
}

// Returns the temperature in kelvins below which an even mix separates, in an endless crystal with
// unlimited time. Other mixes have to be colder. It's the Ising model's known critical point.
pub fn critical_temperature(attraction: Attraction) -> F64 {
  2.255_762 * F64(attraction.units) / 1000.0 / boltzmann_mev_per_kelvin
}
