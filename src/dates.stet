// Spans of days, and the two ways in which one clue's spans can narrow another's.
//
// What's known of a date is a list of spans, called its readings. The true day is in one of them.
import time

// A day, counted from the start of 1970.
pub type Day = time.DayNumber

// These stand for the open ends of a span, as in "1998 or later".
pub const no_start: Day = -719_528
pub const no_end: Day = 2_932_896

// The year of the oldest photograph. An earlier number in a name isn't taken for a year.
pub const first_year = 1826

// Disks and cameras whose clocks were never set count from 1970 or 1980.
pub const earliest_real_day = time.Date { year: 1990, month: 1, day: 1 }.day_number()

// Says whether a clock that was right can have shown this day.
pub fn is_believable(day: Day, today: time.Date) -> Bool {
  earliest_real_day <= day <= today.day_number() + 1
}

pub data Span { first: Day, last: Day } where first <= last

// The smallest part of a date that's written. "1-30 June 1998" has days, and "June 1998" doesn't.
pub type Grain = day | month | year

pub fn Grain.finer(self, other: Grain) -> Grain {
  if Int(self) <= Int(other) { self } else { other }
}

pub const any_time = Span { first: no_start, last: no_end }

pub fn Span.has(self, day: Int) -> Bool { @first <= day <= @last }

pub fn Span.overlaps(self, other: Span) -> Bool { @first <= other.last and other.first <= @last }

pub fn Span.day_count(self) -> Int { @last - @first + 1 }

pub fn only(day: Day) -> Span { Span { first: day, last: day } }

pub fn day_span(year: Int, month: Int, day: Int) -> Span? {
  only((try time.Date.of(year, month, day)).day_number())
}

pub fn month_span(year: Int, month: Int) -> Span? {
  start = try time.Date.of(year, month, 1)
  between(start.day_number(), start.year_month().last_day().day_number())
}

pub fn years_span(from: Int, to: Int) -> Span? {
  between((try day_span(from, 1, 1)).first, (try day_span(to, 12, 31)).last)
}

// Returns none if the days are the wrong way around.
pub fn between(first: Day, last: Day) -> Span? {
  if first <= last { Span { first, last } } else { none }
}

pub fn year_of(day: Day) -> Int { time.Date.from_day_number(day).year }

pub fn end_of_year(day: Day) -> Day {
  claim result >= day

  time.Date { year: time.Date.from_day_number(day).year, month: 12, day: 31 }.day_number()
}

pub fn Span.whole_years(self) -> Span {
  claim result.first <= @first and @last <= result.last

  first = time.Date { year: time.Date.from_day_number(@first).year, month: 1, day: 1 }.day_number()
  Span { first, last: end_of_year(@last) }
}

pub fn Span.is_within_a_year(self) -> Bool { year_of(@first) == year_of(@last) }

pub fn Span.is_one_whole_year(self) -> Bool {
  claim result
    == (@is_within_a_year()
      and time.Date.from_day_number(@first) is time.Date { month: 1, day: 1, .. }
      and time.Date.from_day_number(@last) is time.Date { month: 12, day: 31, .. })

  self == years_span(year_of(@first), year_of(@first))
}

// Cuts off the years after the one that has this day.
pub fn Span.up_to_year_of(self, day: Day) -> Span {
  claim result.first == @first and min(@last, day) <= result.last <= @last
  claim result == self or (result.last == end_of_year(day) and not @is_within_a_year())

  limit = end_of_year(day)
  if @first <= limit < @last and not @is_within_a_year() {
    Span { first: @first, last: limit }
  } else {
    self
  }
}

pub spec fn allows(readings: [Span], day: Int) -> Bool {
  any span in readings { span.first <= day <= span.last }
}

// Returns the smallest span that covers every reading.
pub fn hull(readings: [Span]) -> Span {
  require readings.size > 0
  claim every span in readings { result.first <= span.first and span.last <= result.last }

  var whole = readings[0]
  for span in readings {
    whole = Span { first: min(whole.first, span.first), last: max(whole.last, span.last) }
  }

  whole
}

// Returns the days that are in both lists.
pub fn common(readings: [Span], others: [Span]) -> List<Span> {
  claim every day: Int {
    allows(result, day) == (allows(readings, day) and allows(others, day))
  }

  var shared = List<Span>()
  for span in readings {
    for other in others {
      if span.overlaps(other) {
        shared.push_unique(Span {
          first: max(span.first, other.first),
          last: min(span.last, other.last),
        })
      }
    }
  }

  shared
}

// Returns the readings that the others leave possible, each of them whole.
pub fn supported(readings: [Span], others: [Span]) -> List<Span> {
  claim every span in result { readings.has(span) }
  claim every day: Int {
    if allows(readings, day) and allows(others, day) { allows(result, day) }
  }

  readings.filter(span => others.any(other => span.overlaps(other)))
}
