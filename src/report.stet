// The words and numbers that are printed.
import ./experiment { Reading, Setup }
import ./numerals { fixed, mean_cell, short }
import ./physics { sample_count }
import ./scores { Score }
import ./separation { Finding }

const bar_width = 50

// The lines appear at once, since a run may take hours.
pub fn show(lines: Str) {
  Console.print(lines)
  _ = Stdout.flush()
}

pub fn heading(setup: Setup) -> Text {
  "{clumping_heading(setup)}  0 = mixed{"separated = 1".pad_start(bar_width - 9)}"
}

pub fn film_heading(setup: Setup) -> Text {
  clumping_heading(setup)
    + film_columns(["width", "A path", "B path", "A live", "B live", "usable"])
}

fn clumping_heading(setup: Setup) -> Text {
  a_count = setup.site_count() - setup.b_count
  """
    64 samples of {setup.edge} x {setup.edge} x {setup.edge} sites, each with {a_count.with_commas()} A and {setup.b_count.with_commas()} B
    Attraction {short(setup.attraction)} meV, seed {setup.seed}

       kelvin  clumping   error
    """
}

pub fn row(reading: Reading) -> Text {
  "{clumping_columns(reading)}  {bar(reading.mean())}".trim_end()
}

pub fn film_row(reading: Reading, samples: [Score]) -> Text {
  count = F64(samples.size)
  cap = if samples.any(score => score.width.is_capped) { ">" } else { "" }
  clumping_columns(reading) + film_columns([
    cap + fixed(samples.sum(score => score.width.sites) / count, 2),
    "{samples.count(score => score.has_a_path)}",
    "{samples.count(score => score.has_b_path)}",
    fixed(samples.sum(score => score.a_live) / count, 4),
    fixed(samples.sum(score => score.b_live) / count, 4),
    fixed(samples.sum(score => score.usable) / count, 4),
  ])
}

fn clumping_columns(reading: Reading) -> Text {
  short(reading.temperature).pad_start(9)
    + mean_cell(reading.mean()).pad_start(10)
    + fixed(reading.error(), 4).pad_start(8)
}

fn film_columns(cells: [Text]) -> Text { cells.map(cell => cell.pad_start(8)).join("") }

pub fn conclusion(setup: Setup, finding: Finding) -> Text {
  found = match finding {
    :between(warmer, colder) =>
      "The ingredients separated fastest between {short(warmer)} K and {short(colder)} K."
    :reached(warmer, colder, threshold) => "The ingredients separated between {short(warmer)} K and {short(colder)} K, where clumping reached {short(threshold)}."
    :unclear => "This schedule shows no clear point of separation."
  }

  limit = physics.critical_temperature(setup.attraction).to_fixed(1)
  "{found}\nAn even mix would start to separate at {limit} K, given endless room and time."
}

pub fn speed(setup: Setup, sweeps: Int, time: Duration) -> Text {
  billions = 3.0 * F64(setup.site_count() * sample_count) * F64(sweeps) / 1e9
  rate = billions / time.float_seconds()
  "Offered {billions.to_fixed(1)} billion swaps in {seconds(time)}, or {rate.to_fixed(2)} billion a second."
}

pub fn race(time: Duration, plain_time: Duration) -> Text {
  ratio = F64(sample_count) * plain_time.float_seconds() / time.float_seconds()
  "The plain version took {seconds(plain_time)} for one sample, so this was {ratio.to_fixed(0)} times as fast."
}

fn seconds(time: Duration) -> Text { "{time.float_seconds().to_fixed(2)} s" }

// Draws a share to an eighth of a character. A mix that's slightly below 0 by chance gets no bar.
fn bar(share: F64) -> Text {
  eighths = (share * F64(8 * bar_width)).round().to_int_clamped(0, 8 * bar_width)
  "█".repeat(eighths / 8) + ["", "▏", "▎", "▍", "▌", "▋", "▊", "▉"][eighths % 8]
}
