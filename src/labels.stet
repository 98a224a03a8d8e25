// Gives each picture a label to write under it, which is one day wherever that's fair.
import time
import ./dates { Day, Span, allows }
import ./entries { Entry }
import ./file_paths { shown }
import ./reasons
import ./stamps { Stamp }
import ./timeline { Timeline }
import ./wording

const max_stretch_days = 400

// Returns a line for each picture, in the report's order.
pub fn sheet(all: [Entry], today: time.Date) -> Text {
  claim result.bytes == Timeline.new(all).picture_order().flat_map(at => line(all[at], today).bytes)

  var text = ""
  for at in Timeline.new(all).picture_order() { text.add(line(all[at], today)) }
  text
}

fn line(entry: Entry, today: time.Date) -> Text {
  claim result
    == "{label(entry, today)}\t{shown(entry.path)}{if reasons.is_disputed(entry) { "\t!" } else { "" }}\n"

  mark = if reasons.has_conflict(entry) { "\t!" } else { "" }
  "{label(entry, today)}\t{shown(entry.path)}{mark}\n"
}

fn label(entry: Entry, today: time.Date) -> Text {
  day = rough_day(entry, today) else return timeline.heading(entry)
  "about {wording.day_text(day)}"
}

// Returns a day in the middle of the range, if one may stand for all of it.
fn rough_day(entry: Entry, today: time.Date) -> Day? {
  claim (result is not none)
    == (entry.estimate.told.is_empty()
      and entry.estimate.readings is [span]
      and 1 <= span.last - span.first < 400
      and not span.is_one_whole_year())

  // Up to the last day that counts, it has as many days after it as before it, or one more.
  claim if result is some(day) {
    every span in entry.estimate.readings {
      0 <= (last_counted(span, entry.stamp, today.day_number()) - day) - (day - span.first) <= 1
    }
  }

  // It's never outside the range, and never takes the place of her date or of a year alone.
  claim if result is some(day) {
    allows(entry.estimate.readings, day) and entry.estimate.told.is_empty()
  }

  claim every year: Int {
    if dates.years_span(year, year) is some(whole) and entry.estimate.readings == [whole] {
      result is none
    }
  }

  // It's never after a file time that's used, unless the whole range is.
  claim if result is some(day) and entry.stamp.kind is not :wrong_clock {
    day <= entry.stamp.day or every span in entry.estimate.readings { span.first > entry.stamp.day }
  }

  [stretch] = entry.estimate.readings else return none
  if not entry.estimate.told.is_empty() or stretch.is_one_whole_year() { return none }
  if not (2 <= stretch.day_count() <= max_stretch_days) { return none }

  // A file may have been saved tomorrow, and then still limits a range that begins on that day.
  saved = if entry.stamp.kind is :wrong_clock { today.day_number() } else { entry.stamp.day }
  limit = [min(saved, today.day_number()), saved].first_where(day => day >= stretch.first)
  last = min(stretch.last, limit else stretch.last)
  stretch.first + (last - stretch.first) / 2
}

// A range counts up to its file's day or today, whichever is earlier, if it has begun by then.
spec fn last_counted(span: Span, stamp: Stamp, today: Int) -> Int {
  by_today = if span.first <= today { min(span.last, today) } else { span.last }
  if stamp.kind is :wrong_clock { return by_today }
  if span.first <= stamp.day { min(by_today, stamp.day) } else { span.last }
}
