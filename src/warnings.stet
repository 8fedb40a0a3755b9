// All that the command warns of, on standard error. None of it stops the report, or is in its text.
import io
import time
import ./report { Report }
import ./shoot { Notes }

// What may be a slip in the shoot's files. The warnings come in the order of these cases.
type Slip =
  // Last year's date puts a file before the whole shoot, and looks just like a long break.
  | long_gap
  // A mistyped scene number looks just like an added scene, and would lose its credit.
  | added_scene
  // Whoever wrote "yes" on a scene's last part may have meant that the whole scene is complete.
  | part_done
  // Remarks under any other heading are left out of the report.
  | hidden_remarks

data Gap { from: time.Date, to: time.Date }

const longest_usual_gap_days = 180

// `notes` are those of the report's day, and `dates` are those of all the files that went into it.
pub fn about(report: Report, notes: Notes, dates: [time.Date]) -> List<Text> {
  var warnings = List<Text>()
  for slip in Slip.all {
    match slip {
      :long_gap => for gap in long_gaps(dates) {
        warnings.push("nothing is dated between {gap.from} and {gap.to}, so check the year")
      }
      :added_scene => for number in report.scenes_in(:added) {
        warnings.push("scene {number} isn't in the breakdown, so it's listed as an added scene")
      }
      :part_done => for number in report.today.done_only_in_part() {
        warnings.push("scene {number}: \"yes\" on a part completes only that part")
      }
      :hidden_remarks => if notes.may_hide_remarks {
        warnings.push(
          `only a column headed "remarks" goes into the report, and this day's notes have none`
        )
      }
    }
  }

  warnings
}

// This one comes last, once the editor has ended. An editor that returns at once looks just like an
// approval, and what's typed in it would be lost.
pub fn warn_of_unchanged_draft() {
  warn(
    "the draft is unchanged. An editor with its own window has to be told to wait, "
      + "as with EDITOR='code --wait'"
  )
}

pub fn warn(warning: Str) { io.print_error("dpr: {warning}") }

// Returns them earliest first.
fn long_gaps(dates: [time.Date]) -> List<Gap> {
  sorted = dates.sorted()
  var gaps = List<Gap>()
  for at in 1..sorted.size {
    (from, to) = (sorted[at - 1], sorted[at])
    if to.day_number() - from.day_number() > longest_usual_gap_days { gaps.push(Gap { from, to }) }
  }

  gaps
}
