// Lays out clumping.csv and film.csv.
import ./experiment { Reading }
import ./numerals { fixed, short }
import ./physics { sample_count }
import ./schedule { Stage }
import ./scores { Score }

const places = 8

pub data Csv { name: Text, header: Text }

pub fn is_csv(name: Str) -> Bool { name == clumping.name or name == film.name }

const sample_columns = List.filled_by(sample_count, sample => "sample_{sample}").join(",")

pub const clumping = Csv {
  name: "clumping.csv",
  header: "stage,kelvin,sweeps,clumping,error,{sample_columns}\n",
}

pub fn clumping_row(stage_number: Int, stage: Stage, reading: Reading) -> Text {
  values = ([reading.mean(), reading.error()] + reading.clumping).map(value => fixed(value, places))
  "{stage_number},{short(stage.temperature)},{stage.sweeps},{values.join(",")}\n"
}

pub const film = Csv {
  name: "film.csv",
  header: "stage,kelvin,sample,width,capped,a_path,b_path,a_live,b_live,usable\n",
}

pub fn film_rows(stage_number: Int, stage: Stage, samples: [Score]) -> Text {
  var rows = ""
  for sample, score in samples {
    flags = [score.width.is_capped, score.has_a_path, score.has_b_path].map(flag => "{Int(flag)}")
    shares = [score.a_live, score.b_live, score.usable].map(share => fixed(share, places))
    cells = [fixed(score.width.sites, places)] + flags + shares
    rows.add("{stage_number},{short(stage.temperature)},{sample},{cells.join(",")}\n")
  }

  rows
}
