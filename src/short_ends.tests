import time
import ./sample_names { reading }
import ./sample_surveys { date_alone }
import ./samples { today }

test "the short end of a stretch is read in the order of the other end" {
  (path, list, date) = each(
    ("canoe.jpg", "canoe.jpg = 14/5/1998 to 6/8", "14 May 1998 to 6 August 1998"),
    ("tent.jpg", "tent.jpg = 5/14/1998 to 6/8", "14 May 1998 to 8 June 1998"),
    ("oar.jpg", "oar.jpg = 1998-05-14 to 06-08", "14 May 1998 to 8 June 1998"),
    ("lake.jpg", "lake.jpg = 3/4/1998 to 6/8", "4 March 1998 to 6 August 1998"),
    ("Lake trip/a.jpg", "Lake trip = 14/5/1998 to 6/8", "14 May 1998 to 6 August 1998"),
    ("fair 14.05.1998 to 06.08.jpg", "", "14 May 1998 to 6 August 1998"),
    ("fair 14.05.1998 to 21.08.jpg", "", "14 May 1998 to 21 August 1998"),
    ("fair 28.06 to 15.07.1998.jpg", "", "28 June 1998 to 15 July 1998"),
  )

  expect date_alone("{path}@2015-03-12", list) == date
}

// The ways to write a day in full, and the ways to leave out its year.
fn in_order(date: time.Date, is_day_first: Bool) -> (List<Text>, List<Text>) {
  (day, month, year) = (Int(date.day), Int(date.month), date.year)
  (a, b) = if is_day_first { (day, month) } else { (month, day) }
  (aa, bb, name) = (a.zero_pad(2), b.zero_pad(2), wording.month_names[month - 1])
  others: List<Text> = if is_day_first {
    ["{day} {name} {year}", "{day}th of {name} {year}"]
  } else {
    ["{name} {day}, {year}", "{year}-{name}-{day}", "{year}-{aa}-{bb}", "{year}{aa}{bb}"]
  }

  (
    others + ["{a}/{b}/{year}", "{aa}.{bb}.{year % 100}", "{aa}{bb}{year}"],
    ["{a}/{b}", "{aa}.{bb}.", "{aa}-{bb}"],
  )
}

test "a stretch with a short end has all of its real days, and no others if its order is plain" (
  start: u16,
  length: u8,
  is_day_first: Bool,
) {
  first = time.Date { year: 1995, month: 1, day: 1 }.day_number() + start % 1000
  real = Span { first, last: first + 1 + length % 182 }
  for is_start_short in [false, true] {
    full = time.Date.from_day_number(if is_start_short { real.last } else { real.first })
    short = time.Date.from_day_number(if is_start_short { real.first } else { real.last })
    for long in in_order(full, is_day_first).0 {
      for brief in in_order(short, is_day_first).1 {
        text = if is_start_short { "{brief} to {long}" } else { "{long} to {brief}" }
        readings = read_whole(text, today.year) else panic("{text} isn't read")
        expect (text, dates.common(readings, [real])) == (text, [real])
        if full.day > 12 or short.day > 12 { expect (text, readings) == (text, [real]) }
      }
    }
  }
}

test "a short end covers each way that puts the ends in order" {
  expect reading("5/5/1998 to 6/8") == "5 May 1998 to 6 August 1998"
  expect reading(each("3/4/1998 to 6/8", "3/4 to 6/8/1998")) == "4 March 1998 to 6 August 1998"
  expect reading(each("3/4/1998 to 2/5", "3/4 to 2/5/1998")) == "3 April 1998 to 2 May 1998"
  expect reading("3/4/1998 to 4/3") == "4 March 1998 to 3 April 1998"

  // These run over New Year, one way or both.
  expect reading("5/12/1998 to 6/1") == "12 May 1998 to 6 January 1999"
  expect reading("3/4/1998 to 1/2") == "4 March 1998 to 1 February 1999"
  expect reading("14/5/1998 to 6/4") == "14 May 1998 to 6 April 1999"
}

test "a short end that doesn't fit the other" {
  expect reading("14/5/1998 to 8/21") == "14 May 1998 to 21 August 1998"
  expect reading(
    each("5/14/1998 to 21/8", "14/5/1998 to 31/6", "3 May 1998 to 3/5", "14/5/1998 to 6/8/1997")
  ) == "not a date"
}
