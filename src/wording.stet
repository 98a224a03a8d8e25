// Puts dates into words, never more precisely than they're known.
import time
import ./dates { Day, Span }

pub const month_names: [Str; 12] = [
  "January", "February", "March", "April", "May", "June",
  "July", "August", "September", "October", "November", "December",
]

pub fn day_text(day: Day) -> Text {
  date = time.Date.from_day_number(day)
  "{date.day} {month_text(date)}"
}

fn month_text(date: time.Date) -> Text { "{month_names[date.month - 1]} {date.year}" }

// Words one end of a span. An end that's the edge of a year or a month is named as that, unless the
// other end lies in the same one, since "1998 to 14 June 1998" would read badly.
fn end_text(end: time.Date, other: time.Date, is_month_edge: Bool, edge_month: Int) -> Text {
  if not is_month_edge or end.year_month() == other.year_month() {
    day_text(end.day_number())
  } else if end.month == edge_month and end.year != other.year {
    "{end.year}"
  } else {
    month_text(end)
  }
}

pub fn span_text(span: Span) -> Text {
  first = time.Date.from_day_number(span.first)
  last = time.Date.from_day_number(span.last)
  if span == dates.any_time { return "no date" }
  if span == dates.years_span(first.year, first.year) { return "{first.year}" }
  if span == dates.month_span(first.year, first.month) { return month_text(first) }
  if span.first == span.last { return day_text(span.first) }

  from = end_text(first, last, first.day == 1, edge_month: 1)
  to = end_text(last, first, last == last.year_month().last_day(), edge_month: 12)
  if span.first == dates.no_start { return "{to} or earlier" }
  if span.last == dates.no_end { return "{from} or later" }
  "{from} to {to}"
}

pub fn readings_text(readings: [Span]) -> Text {
  // Each reading of a date like 03-04-05 is shown.
  claim if readings.size <= 3 {
    every span in readings { result.contains(span_text(span)) }
  }

  if readings.size > 3 and every_year_text(readings) is some(date) {
    whole = dates.hull(readings)
    return "{date}, in a year from {dates.year_of(whole.first)} to {dates.year_of(whole.last)}"
  }

  readings.map(span_text).join(" or ")
}

// Returns "25 December" if that's all that the readings are, in one year after another.
fn every_year_text(readings: [Span]) -> Text? {
  first_year = dates.year_of((try readings.first()).first)
  date = without_years(readings[0])
  for at, span in readings {
    if dates.year_of(span.first) != first_year + at or without_years(span) != date { return none }
  }

  if date.is_empty() { none } else { date }
}

fn without_years(span: Span) -> Text {
  span_text(span).words().filter(word => word.size != 4 or word.to_int() is none).join(" ")
}
