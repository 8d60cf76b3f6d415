// The words and numbers that are printed.
import ./experiment { Reading, Setup }
import ./physics { Thousandths }

const bar_width = 50

pub fn heading(setup: Setup) -> Text {
  a_count = setup.site_count() - setup.b_count
  """
    64 samples of {setup.edge} x {setup.edge} x {setup.edge} sites, each with {a_count.with_commas()} A and {setup.b_count.with_commas()} B
    Attraction {short(setup.attraction)} meV, seed {setup.seed}

       kelvin  clumping   error  0 = mixed{"separated = 1".pad_start(bar_width - 9)}
    """
}

pub fn row(reading: Reading) -> Text {
  mean = reading.mean()
  numbers = short(reading.temperature).pad_start(9)
    + mean.to_fixed(4).pad_start(10)
    + reading.error().to_fixed(4).pad_start(8)
  "{numbers}  {bar(mean)}".trim_end()
}

pub fn short(number: Thousandths) -> Text { number.text().without_trailing_zeros() }

// Draws a share to an eighth of a character. A mix that's slightly below 0 by chance gets no bar.
fn bar(share: F64) -> Text {
  eighths = (share * F64(8 * bar_width)).round().to_int_clamped(0, 8 * bar_width)
  "█".repeat(eighths / 8) + ["", "▏", "▎", "▍", "▌", "▋", "▊", "▉"][eighths % 8]
}
