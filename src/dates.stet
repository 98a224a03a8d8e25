// Spans of days, and the two ways in which one clue's spans can narrow another's.
//
// What's known of a date is a list of spans, called its readings. The true day is in one of them.
import time

// A day, counted from the start of 1970.
pub type Day = time.DayNumber

// These stand for the open ends of a span, as in "1998 or later".
pub const no_start: Day = -719_528
pub const no_end: Day = 2_932_896

// The year of the oldest photograph. An earlier number in a name isn't taken for a year.
pub const first_year = 1826

pub data Span { first: Day, last: Day } where first <= last

pub const any_time = Span { first: no_start, last: no_end }

pub fn Span.has(self, day: Int) -> Bool { @first <= day <= @last }

pub fn Span.overlaps(self, other: Span) -> Bool { @first <= other.last and other.first <= @last }

pub fn Span.day_count(self) -> Int { @last - @first + 1 }

pub fn only(day: Day) -> Span { Span { first: day, last: day } }

pub fn day_span(year: Int, month: Int, day: Int) -> Span? {
  only((try time.Date.of(year, month, day)).day_number())
}

pub fn month_span(year: Int, month: Int) -> Span? {
  start = try time.Date.of(year, month, 1)
  between(start.day_number(), start.year_month().last_day().day_number())
}

pub fn years_span(from: Int, to: Int) -> Span? {
  between((try day_span(from, 1, 1)).first, (try day_span(to, 12, 31)).last)
}

// Returns none if the days are the wrong way around.
pub fn between(first: Day, last: Day) -> Span? {
  if first <= last { Span { first, last } } else { none }
}

pub fn year_of(day: Day) -> Int { time.Date.from_day_number(day).year }

// Cuts off the years after this one. What's left of a span that loses any still ends with a year.
pub fn Span.up_to_year(self, year: Int) -> Span {
  if not year_of(@first) <= year < year_of(@last) { return self }
  between(@first, (day_span(year, 12, 31) else panic("the year is between two others")).last)
    else panic("a year ends after each of its days")
}

// Returns the smallest span that covers every reading.
pub fn hull(readings: [Span]) -> Span {
  require readings.size > 0

  var whole = readings[0]
  for span in readings {
    whole = Span { first: min(whole.first, span.first), last: max(whole.last, span.last) }
  }

  whole
}

// Returns the days that are in both lists.
pub fn common(readings: [Span], others: [Span]) -> List<Span> {
  var shared = List<Span>()
  for span in readings {
    for other in others {
      if span.overlaps(other) {
        shared.push_unique(Span {
          first: max(span.first, other.first),
          last: min(span.last, other.last),
        })
      }
    }
  }

  shared
}

// Returns the readings that the others leave possible, each of them whole.
pub fn supported(readings: [Span], others: [Span]) -> List<Span> {
  readings.filter(span => others.any(other => span.overlaps(other)))
}
