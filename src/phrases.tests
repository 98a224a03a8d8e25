import time
import ./sample_names { reading }
import ./samples { today }

test "what isn't a date" {
  expect reading(
    each("", "June", "31-02-2005", "29 February 2003", "1825", "2028", "3 4 98", "1998 x")
  ) == "not a date"
}

// The ways to write a day in full, and the ways to leave out its year.
fn in_order(date: time.Date, is_day_first: Bool) -> (List<Text>, List<Text>) {
  (day, month, year) = (Int(date.day), Int(date.month), date.year)
  (a, b) = if is_day_first { (day, month) } else { (month, day) }
  (aa, bb, name) = (a.zero_pad(2), b.zero_pad(2), wording.month_names[month - 1])
  others: List<Text> = if is_day_first {
    ["{day} {name} {year}", "{day}th of {name} {year}"]
  } else {
    ["{name} {day}, {year}", "{year}-{name}-{day}", "{year}-{aa}-{bb}", "{year}{aa}{bb}"]
  }

  (
    others + ["{a}/{b}/{year}", "{aa}.{bb}.{year % 100}", "{aa}{bb}{year}"],
    ["{a}/{b}", "{aa}.{bb}.", "{aa}-{bb}"],
  )
}

test "a stretch with a short end has all of its real days, and no others if its order is plain" (
  start: u16,
  length: u8,
  is_day_first: Bool,
) {
  first = time.Date { year: 1995, month: 1, day: 1 }.day_number() + start % 1000
  real = Span { first, last: first + 1 + length % 182 }
  for is_start_short in [false, true] {
    full = time.Date.from_day_number(if is_start_short { real.last } else { real.first })
    short = time.Date.from_day_number(if is_start_short { real.first } else { real.last })
    for long in in_order(full, is_day_first).0 {
      for brief in in_order(short, is_day_first).1 {
        text = if is_start_short { "{brief} to {long}" } else { "{long} to {brief}" }
        readings = read_whole(text, today.year) else panic("{text} isn't read")
        expect (text, dates.common(readings, [real])) == (text, [real])
        if full.day > 12 or short.day > 12 { expect (text, readings) == (text, [real]) }
      }
    }
  }
}

test "a short end covers each way that puts the ends in order" {
  expect reading("5/5/1998 to 6/8") == "5 May 1998 to 6 August 1998"
  expect reading(each("3/4/1998 to 6/8", "3/4 to 6/8/1998")) == "4 March 1998 to 6 August 1998"
  expect reading(each("3/4/1998 to 2/5", "3/4 to 2/5/1998")) == "3 April 1998 to 2 May 1998"
  expect reading("3/4/1998 to 4/3") == "4 March 1998 to 3 April 1998"

  // These run over New Year, one way or both.
  expect reading("5/12/1998 to 6/1") == "12 May 1998 to 6 January 1999"
  expect reading("3/4/1998 to 1/2") == "4 March 1998 to 1 February 1999"
  expect reading("14/5/1998 to 6/4") == "14 May 1998 to 6 April 1999"
}

test "a short end that doesn't fit the other" {
  expect reading("14/5/1998 to 8/21") == "14 May 1998 to 21 August 1998"
  expect reading(
    each("5/14/1998 to 21/8", "14/5/1998 to 31/6", "3 May 1998 to 3/5", "14/5/1998 to 6/8/1997")
  ) == "not a date"
}

fn grain_of(text: Str) -> Grain? {
  Reader { tokens: tokens.split(text), this_year: today.year }.read_at(0)?.grain
}

test "a date's grain is the smallest part that's written, however long the date is" {
  expect grain_of(each("3/4/05", "1-30 June 1998", "2005 to 31 December 2007")) == :day
  expect grain_of(each("06-1998", "January-December 1998", "1998 June-August")) == :month
  expect grain_of(each("1998", "1970s-80s", "1960-75", "1974 to 1978")) == :year
}

test "a span that's put into words reads back the same" (start: u16, length: u16, grain: u8) {
  first = time.Date.from_day_number(Int(start) % 9000)
  last = time.Date.from_day_number(first.day_number() + Int(length) % 800)
  made = match grain % 4 {
    0 => dates.between(first.day_number(), last.day_number())
    1 => dates.between(first.with_day(1).day_number(), last.day_number())
    2 => dates.between(first.day_number(), last.year_month().last_day().day_number())
    else => dates.years_span(first.year, last.year)
  }

  span = made else panic("backward")
  expect read_whole(wording.span_text(span), today.year) == [span]
}
