// Reads names and dates for tests, and puts what was found into words.
import ./names { Name }
import ./phrases
import ./samples { today }
import ./wording

pub fn read_name(name: Str) -> Name { names.read(name, today.year) }

// Returns a name's dates, with "copied" before any that's taken for a copy's.
pub fn dates_in(name: Str) -> Text {
  read_name(name).mentions
    .map(mention => {
      text = wording.readings_text(mention.readings)
      if mention.is_about_copying { "copied {text}" } else { text }
    })
    .join("; ")
}

// Reads a text that has to be a date and nothing else, as in her list.
pub fn reading(text: Str) -> Text {
  wording.readings_text(phrases.read_whole(text, today.year) else return "not a date")
}

// Each way to write a day of June 1955, whose year could also be the seconds of a time.
pub fn spellings(day: Int) -> List<Text> {
  ["195506{day}", "{day}061955", "1955-06-{day}", "{day}.06.1955", "{day}.06.55", "06_{day}_55"]
    + ["{day}/06/55", "{day} June 1955", "Jun {day}, 1955"]
}
