// How numbers are written, in the terminal and in the saved files.
import ./physics { Thousandths }

pub fn short(number: Thousandths) -> Text { number.text().without_trailing_zeros() }

// A number that rounds to zero has no sign. Calling `round_to` first would also drop it, but could
// change the last digit of other numbers.
pub fn fixed(number: F64, places: Int) -> Text {
  digits = number.abs().to_fixed(places)
  if number < 0.0 and digits.to_float() != 0.0 { "-{digits}" } else { digits }
}

// A mean clumping as the table shows it, which is also what a threshold is compared with.
pub fn mean_cell(mean: F64) -> Text { fixed(mean, 4) }
