// Names a run's pictures, as in 001-500K.png and side-001-500K.png, and recognizes another run's.
import ./numerals
import ./physics { Thousandths }

const min_digits = 3
const side_prefix = "side-"

// Every stage's number is padded to the same length, so that the pictures sort by name.
pub type PictureNames { digits: Int }

pub fn PictureNames.new(stage_count: Int) -> PictureNames {
  PictureNames { digits: max("{stage_count}".size, min_digits) }
}

pub fn PictureNames.slices(self, stage_number: Int, temperature: Thousandths) -> Text {
  "{stage_number.zero_pad(@digits)}-{numerals.short(temperature)}K.png"
}

pub fn PictureNames.side_view(self, stage_number: Int, temperature: Thousandths) -> Text {
  "{side_prefix}{@slices(stage_number, temperature)}"
}

// Whether this is a picture of some run, which may have had any number of stages. A side view
// counts however short its number is.
pub fn is_picture(name: Str) -> Bool {
  if name.strip_prefix(side_prefix) is some(rest) { return digits_in(rest) is not none }
  digits_in(name) is some(digits) and digits >= min_digits
}

// Returns the length of the stage's number, if the name has the form that `slices` gives.
fn digits_in(name: Str) -> Int? {
  (padded, rest) = name.trim_suffix("K.png").cut('-')
  stage_number = try padded.to_int()
  temperature = try Thousandths.read(try rest)
  names = PictureNames { digits: padded.size }
  if name == names.slices(stage_number, temperature) { names.digits } else { none }
}
