// Short ways to write dates in tests.
import time
import ./dates { Day, Span }

pub const today = time.Date { year: 2027, month: 1, day: 7 }

pub fn day(text: Str) -> Day {
  (time.Date.parse(text) else panic("not a date")).day_number()
}

pub fn span(first: Str, last: Str) -> Span { Span { first: day(first), last: day(last) } }

pub fn on(text: Str) -> Span { span(text, text) }

pub fn year(number: Int) -> Span { span("{number}-01-01", "{number}-12-31") }

// Reads "2004-06-14 23:30" in UTC. Without a time, it's noon.
pub fn moment(text: Str) -> Moment {
  (date, hour) = text.cut(' ')
  time.parse("{date}T{hour else "12:00"}:00Z") else panic("not a time")
}
