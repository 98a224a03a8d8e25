// Reads a year, a decade, or a date whose month is a word, such as "14 June 1998".
part of phrases

// What's written of a date that has its month in words. Any of the parts may be missing.
data Parts {
  day: Int? = none,
  month: Int? = none,
  year: Int? = none,
  has_loose_year: Bool = false,
  end: Int,
}

fn Parts.span(self) -> Span? {
  year = try @year
  if @day is some(day) { return dates.day_span(year, try @month, day) }
  if @month is some(month) { dates.month_span(year, month) } else { dates.years_span(year, year) }
}

fn Parts.grain(self) -> Grain {
  if @day is not none { :day } else if @month is not none { :month } else { :year }
}

fn Reader.in_words(self, at: Int) -> Phrase? {
  parts = @parts_at(at)
  span = try parts.span()
  if parts.day is none or @after_joiner(parts.end) is not none {
    return one_reading(span, parts.grain(), parts.end)
  }

  one_reading(span, :day, @after_clock_time(parts.end) else parts.end)
}

// Says whether a real day is written here with its number first, as in "4th Jun 2009".
pub fn Reader.is_day_in_words(self, at: Int) -> Bool {
  parts = @parts_at(at)
  number_at(@tokens, at, 1, 2) is not none and parts.span() is not none and not parts.has_loose_year
}

fn Reader.parts_at(self, at: Int) -> Parts {
  var parts = Parts { end: at }
  if @year_at(at) is some(year) { return @year_first_parts(at, year) }

  @read_day(edit parts)
  if parts.day is not none and is_word_at(@tokens, parts.end, ["of"]) { parts.end += 1 }

  // In "01 - June 1998", the number counts pictures.
  is_apart = parts.day is not none and is_gap_before(@tokens, parts.end, [" - "])
  if not is_apart and @month_at(parts.end) is some(month) {
    parts.month = month
    parts.end += 1
    if parts.day is none { @read_day(edit parts) }
  }

  if parts.end > at { @read_year(edit parts) }
  parts
}

// Loosening words may stand before the year, as in "June-ish 1975" or "June c. 1975".
fn Reader.read_year(self, edit parts: Parts) {
  next = loosening.after_trailing(@tokens, parts.end)
  at = loosening.after_leading(@tokens, next)
  year = @year_at(at) else return
  has_loose_year = at > next or loosening.has_tilde(@tokens[at])
  if has_loose_year and parts.month is none { return }
  parts = Parts { ..parts, year, has_loose_year, end: at + 1 }
}

// Reads 1998, "1998 June" or 1998-June-14.
fn Reader.year_first_parts(self, at: Int, year: Int) -> Parts {
  month = @month_at(at + 1) else return Parts { year, end: at + 1 }
  var parts = Parts { year, month, end: at + 2 }
  if is_gap_before(@tokens, at + 2, ["-"]) { @read_day(edit parts) }
  parts
}

fn Reader.read_day(self, edit parts: Parts) {
  day = number_at(@tokens, parts.end, 1, 2) else return
  if is_gap_before(@tokens, parts.end, ["'", " '", "’", " ’", " ‘"]) and parts.month is not none {
    return  // July '08 has a year.
  }

  parts.day = day
  parts.end += if is_word_at(@tokens, parts.end + 1, ["st", "nd", "rd", "th"]) { 2 } else { 1 }
}

// After one of these words, Jan, April, May or June is somebody's name.
const titles: [Str] = [
  "aunt", "auntie", "aunty", "cousin", "grandma", "granny", "nana", "with", "and",
]

pub fn Reader.month_at(self, at: Int) -> Int? {
  token = try @tokens.get(at)
  is_possessive = is_word_at(@tokens, at + 1, ["s"]) and is_gap_before(@tokens, at + 1, ["'", "’"])
  if token.is_number or is_possessive { return none }
  word = token.text
  if word is "jan" | "april" | "may" | "june"
      and is_word_at(@tokens, at - 1, titles)
      and @member_at != at {
    return none
  }

  if word == "sept" { return 9 }
  full_name = word.trim_suffix("ish")
  index = try wording.month_names.find_where(name => {
    full_name.equals_no_case_ascii(name) or word.equals_no_case_ascii(name.first_bytes(3))
  })

  index + 1
}

const decade_endings: [Str] = ["s", "sish"]

fn Reader.decade(self, at: Int) -> Phrase? {
  year = try @year_at(at)
  if year % 10 != 0 or not is_word_at(@tokens, at + 1, decade_endings) { return none }
  one_reading(try dates.years_span(year, year + 9), :year, at + 2)
}
