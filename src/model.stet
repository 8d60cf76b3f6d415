// What the simulation means, in words that only claims use. The plain version and the fast one are
// each proved to do what this says.
import ./physics { Chances, even_chance }

// Whether a swap that adds 2 * steps unlike bonds goes ahead, given its random number.
pub spec fn is_accepted(chances: Chances, steps: Int, number: u32) -> Bool {
  if 1 <= steps <= 5 { return number < chances.uphill[steps - 1] }
  if -5 <= steps <= -1 { return number >= chances.uphill[-steps - 1] }
  steps == 0 and number < even_chance
}
