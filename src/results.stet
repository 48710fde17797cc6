// What `scan` and `export` find out, and the answers that they give from it.
import ./memory { Memory }
import ./report
import ./rescue { Rescue }
import ./roll_call { RollCall }
import ./sheets { Sheet }

// `called` is none if no roll was given.
pub data Results { loaded: Memory, rescued: Rescue, called: RollCall? }

// Nothing current is missing, and nobody on the roll has to be weighed again.
pub fn Results.is_complete(self) -> Bool {
  claim result == (@rescued.is_complete(@loaded) and @called?.is_all_weighed() != false)

  if @called is some(called) and not called.is_all_weighed() { return false }
  @rescued.is_complete(@loaded)
}

pub fn Results.summary(self) -> Text {
  var summary = report.summarize(@loaded, @rescued)
  if @called is some(called) { summary.add(report.summarize_roll(called)) }
  summary
}

pub fn Results.all_sheets(self) -> List<Sheet> {
  claim result
    == sheets.export(@loaded, @rescued)
      + if @called is some(called) { sheets.export_roll(called) } else { [] }

  var all = sheets.export(@loaded, @rescued)
  if @called is some(called) { all.append(sheets.export_roll(called)) }
  all
}
