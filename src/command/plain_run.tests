// A short run, as the plain version makes it.
import ../choices { Choices }
import ../lattice { Lattice }
import ../physics { Chances, Sample }
import ../plain { Crystal }
import ../replay

// One sample of `--size 4 --fraction 0.25 --seed 9 --schedule 400@2,150@1`, in the plain version,
// after each stage.
pub fn stages(sample: Sample) -> [Crystal; 2] {
  var crystal = Lattice.mixed(4, 16, 9).crystal(sample)
  for sweep in 0..2 {
    replay.sweep(edit crystal, Chances.new(12, 400), Choices.new(9, 4), sweep, sample)
  }

  warm = crystal
  replay.sweep(edit crystal, Chances.new(12, 150), Choices.new(9, 4), 2, sample)
  [warm, crystal]
}
