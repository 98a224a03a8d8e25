import time
import ./sample_names { reading }
import ./samples { today }

test "what isn't a date" {
  expect reading(
    each("", "June", "31-02-2005", "29 February 2003", "1825", "2028", "3 4 98", "1998 x")
  ) == "not a date"
}

fn grain_of(text: Str) -> Grain? {
  Reader { tokens: tokens.split(text), this_year: today.year }.read_at(0)?.grain
}

test "a date's grain is the smallest part that's written, however long the date is" {
  expect grain_of(each("3/4/05", "1-30 June 1998", "2005 to 31 December 2007")) == :day
  expect grain_of(each("06-1998", "January-December 1998", "1998 June-August")) == :month
  expect grain_of(each("1998", "1970s-80s", "1960-75", "1974 to 1978")) == :year
}

test "a span that's put into words reads back the same" (start: u16, length: u16, grain: u8) {
  first = time.Date.from_day_number(Int(start) % 9000)
  last = time.Date.from_day_number(first.day_number() + Int(length) % 800)
  made = match grain % 4 {
    0 => dates.between(first.day_number(), last.day_number())
    1 => dates.between(first.with_day(1).day_number(), last.day_number())
    2 => dates.between(first.day_number(), last.year_month().last_day().day_number())
    else => dates.years_span(first.year, last.year)
  }

  span = made else panic("backward")
  expect read_whole(wording.span_text(span), today.year) == [span]
}
