// Invents the weighings for a sample.
import random { Rng }
import time
import ./memory { slot_count }
import ./record { Definition, Field, Kind, Label, Value }

pub data Weighings { definition: Definition, rows: List<List<Value>> }

table Column | kind: Kind {
  tag        | :label
  weight     | :tenths
  paddock    | :label
  dam        | :label
  score      | :whole
  dose_ml    | :tenths
}

// The weights are in kilograms.
table Job   | title: Str  | typical_weight: Int {
  weaning   | "Weaning"   | 230
  steers    | "Steers"    | 480
  heifers   | "Heifers"   | 370
  drenching | "Drenching" | 420
  cows      | "Cow check" | 590
}

const paddocks: List<Text> = ["North", "Creek", "Windmill", "Long Ridge", "Home", "Dry Gully"]

fn Job.columns(self) -> List<Column> {
  match self {
    :weaning => [:tag, :dam, :weight]
    :steers | :heifers => [:tag, :weight, :paddock]
    :drenching => [:weight, :dose_ml, :tag]
    :cows => [:tag, :paddock, :score, :weight]
  }
}

// Each day has one session, and no two animals share a tag. Day 0 is 5 October 2026.
pub fn invent(edit rng: Rng, day: Int, head: Size) -> Weighings {
  require -slot_count <= day <= slot_count

  date = time.Date.of(2026, 10, 5)?.plus_days(day) else panic("that's within three years")
  job = Job.all[day.floor_mod(Job.all.size)]
  columns = job.columns()
  var rows = List<List<Value>>()
  for animal in 1..=head {
    weight = job.typical_weight * rng.between(850, 1150) / 100
    var row = List<Value>()
    for column in columns {
      row.push(match column {
        :tag => :label("{if day < 0 { "X" } else { "T" }}{day.abs()}-{animal}")
        :weight => :tenths(u16(weight))
        :paddock => :label(paddocks[rng.below(paddocks.size)])
        :dam => :label("D{rng.between(1, 1200)}")
        :score => :whole(u16(rng.between(3, 7)))
        :dose_ml => :tenths(u16(weight / 10))
      })
    }

    rows.push(row)
  }

  fields = columns.map(column => Field { name: column.name, kind: column.kind })
  Weighings { definition: Definition { title: "{date} {job.title}", fields }, rows }
}

// Returns the records that the scale would write, starting with the definition.
pub fn Weighings.records(self) -> List<List<u8>> {
  [@definition.encode()] + @rows.map(row => record.encode(row))
}
