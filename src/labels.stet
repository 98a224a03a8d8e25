// Gives each picture a label to write under it, which is one day wherever that's fair.
import ./dates { Day, allows }
import ./entries { Entry }
import ./names { shown }
import ./reasons
import ./report
import ./wording

const max_stretch_days = 400

// Returns a line for each picture, in the report's order.
pub fn sheet(all: [Entry]) -> Text {
  claim result.bytes == report.picture_order(all).flat_map(at => line(all[at]).bytes)

  var text = ""
  for at in report.picture_order(all) { text.add(line(all[at])) }
  text
}

fn line(entry: Entry) -> Text {
  claim result
    == "{label(entry)}\t{shown(entry.path)}{if reasons.is_disputed(entry) { "\t!" } else { "" }}\n"

  mark = if reasons.reasons(entry).any(reason => reason.is_conflict) { "\t!" } else { "" }
  "{label(entry)}\t{shown(entry.path)}{mark}\n"
}

fn label(entry: Entry) -> Text {
  day = rough_day(entry) else return report.heading(entry)
  "about {wording.day_text(day)}"
}

// Returns the middle of the range, if that may stand for all of it.
fn rough_day(entry: Entry) -> Day? {
  claim (result is not none)
    == (entry.estimate.told.is_empty()
      and entry.estimate.readings is [span]
      and 1 <= span.last - span.first < 400
      and not span.is_one_whole_year())

  // It has as many days after it as before it, or one more.
  claim if result is some(day) {
    every span in entry.estimate.readings { 0 <= (span.last - day) - (day - span.first) <= 1 }
  }

  // It's never outside the range, and never takes the place of her date or of a year alone.
  claim if result is some(day) {
    allows(entry.estimate.readings, day) and entry.estimate.told.is_empty()
  }

  claim every year: Int {
    if dates.years_span(year, year) is some(whole) and entry.estimate.readings == [whole] {
      result is none
    }
  }

  // It's never after a file time that's used, unless the whole range is.
  claim if result is some(day) and entry.stamp.kind is not :wrong_clock {
    day <= entry.stamp.day or every span in entry.estimate.readings { span.first > entry.stamp.day }
  }

  [stretch] = entry.estimate.readings else return none
  if not entry.estimate.told.is_empty() or stretch.is_one_whole_year() { return none }
  if not (2 <= stretch.day_count() <= max_stretch_days) { return none }
  stretch.first + (stretch.last - stretch.first) / 2
}
