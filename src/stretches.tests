import time
import ./sample_names { dates_in, read_name, reading, spellings }
import ./sample_surveys { date_alone, date_if_copied }
import ./samples { on, today }

test "stretches of time" {
  expect reading(each("1970s", "1970's", "1970-1979", "1970 to 1979", "1970-79")) == "1970 to 1979"
  expect reading("1999-00") == "1999 to 2000"
  expect reading(each("14-16 June 1998", "June 14-16, 1998", "1998-06-14 to 1998-06-16"))
    == "14 June 1998 to 16 June 1998"
  expect reading("28 June to 2 July 1998") == "28 June 1998 to 2 July 1998"
  expect reading("June-August 1998") == "June 1998 to August 1998"
  expect reading("December to February 1999") == "December 1998 to February 1999"
  expect reading(each("2005 to 13 December 2007", "2005 to 13/12/2007"))
    == "2005 to 13 December 2007"
  expect reading("June 1998 to 1998") == "not a date"
  expect reading("1999 to 1998") == "not a date"
}

test "a stretch whose ends could be day first or month first" {
  expect reading("12-03-2005 to 14-03-2005") == "12 March 2005 to 14 March 2005"
  expect reading("28/3/2005 - 2/4/2005") == "28 March 2005 to 2 April 2005"
  expect reading("01-02-2005 to 02-01-2005") == "2 January 2005 to 1 February 2005"
  expect reading("03-04-2005 to 05-04-2005") == "4 March 2005 to 4 May 2005"

  // These give one date twice.
  expect reading(each("03-04-2005 - 3 April 2005", "4 March 2005 - 03-04-2005")) == "not a date"
}

test "written either way, such a stretch has all of its real days" {
  start = time.Date { year: 2004, month: 1, day: 1 }
  length = each(1, 2, 7, 30, 59, 200)
  for first in start.through(time.Date { ..start, month: 12, day: 31 }) {
    last = first.plus_days(length) else panic("too late")
    for text in [
      "{first.day}/{first.month}/{first.year} to {last.day}/{last.month}/{last.year}",
      "{first.month}/{first.day}/{first.year} to {last.month}/{last.day}/{last.year}",
    ] {
      readings = read_whole(text, today.year) else panic("{text} isn't read")
      expect readings.any(span => span.has(first.day_number()) and span.has(last.day_number()))
    }
  }
}

test "a stretch has both of its ends, however they're written and joined" {
  (style, joiner) = (each(0..spellings(13).size), each("-", " - ", "–", "..", " to "))
  for last in 14..=30 {
    expect dates_in("{spellings(13)[style]}{joiner}{spellings(last)[style]}")
      == "13 June 1955 to {last} June 1955"
  }
}

test "a stretch in digits keeps its last day, in her list or in a name" {
  expect date_alone("a.jpg", "a.jpg = 13/6/05 - 20/06/2005") == "13 June 2005 to 20 June 2005"
  expect date_alone("a.jpg", "a.jpg = 13/06/55 - 20/06/55") == "13 June 1955 to 20 June 1955"
  expect date_alone("20050304-20050310/a.jpg") == "4 March 2005 to 10 March 2005"
}

// Returns the names that give no date, or one that leaves out some of these days.
fn too_narrow(written: [Text], first: Str, last: Str) -> List<Text> {
  whole = samples.span(first, last)
  written.filter(name => {
    [mention] = read_name(name).mentions else return true
    not mention.readings.any(span => span.has(whole.first) and span.has(whole.last))
  })
}

test "a stretch of days is whole, whichever end leaves out what they share" {
  for first in 1..28 {
    for last in first + 1..=28 {
      (a, b) = (first.zero_pad(2), last.zero_pad(2))
      written: List<Text> = [
        "{a}-{b} July 1998",
        "July {a} & {b}, 1998",
        "{a}-{b}.07.1998",
        "{a}.-{b}.7.98",
        "{a} to {b}-07-1998",
        "1998-07-{a} to {b}",
        "1998-07-{a} to 07-{b}",
        "{a} July 1998 - {b} July",
      ]
      expect too_narrow(written, "1998-07-{a}", "1998-07-{b}") == []
    }
  }
}

test "so is a stretch of months" {
  for first in 1..12 {
    for last in first + 1..=12 {
      (a, b) = (wording.month_names[first - 1], wording.month_names[last - 1])
      (from, to) = (first.zero_pad(2), last.zero_pad(2))
      written: List<Text> = [
        "{a}-{b} 1998",
        "{a} and {b} 1998",
        "{a} & {b} 1998",
        "{a}_{b}_1998",
        "{a}, {b} 1998",
        "1998 {a}-{b}",
        "1998 {a} & {b}",
        "1998 {a} {b}",
        "{a} 1998 to {b}",
        "1998-{from} to {to}",
      ]
      expect too_narrow(written, "1998-{from}-01", "1998-{to}-28") == []
    }
  }
}

test "so is a stretch of years or decades" {
  for first in 13..99 {
    for last in first + 1..=99 {
      var written: List<Text> = ["19{first}-{last}", "19{first} to {last}"]
      if first / 10 < last / 10 {
        for joiner in ["-", " and "] { written.push("19{first / 10}0s{joiner}{last / 10}0s") }
      }

      expect too_narrow(written, "19{first}-01-01", "19{last}-12-31") == []
    }
  }
}

test "so is one that runs into the next month, year or century" {
  expect dates_in(each("1998-07-28 to 02", "1998-07-28 to 02 (7)"))
    == "28 July 1998 to 2 August 1998"
  expect dates_in("1998-12-28 to 02") == "28 December 1998 to 2 January 1999"
  expect dates_in("1998 December-January") == "December 1998 to January 1999"
  expect dates_in("1990s-00s") == "1990 to 2009"
}

test "a folder that names a stretch isn't dated by just one end of it" {
  expect date_alone("July and August 1998/a.jpg") == "July 1998 to August 1998"
  expect date_alone("1998 June-August/a.jpg") == "June 1998 to August 1998"
  expect date_alone("14-21.07.1998/a.jpg") == "14 July 1998 to 21 July 1998"
  expect date_alone("Family 1960-75/a.jpg") == "1960 to 1975"
}

test "two months with their years are both kept, whatever their order and whatever joins them" {
  joiner = each(" and ", " & ", ", ", " or ", " to ", "-", " ")
  for year in 1996..=2001 {
    for month in [2, 7, 8, 12] {
      name = "July 1998{joiner}{wording.month_names[month - 1]} {year}"
      found = read_name(name).mentions.flat_map(mention => mention.readings)
      for day in [on("1998-07-15"), on("{year}-{month.zero_pad(2)}-15")] {
        expect (name, dates.common(found, [day])) == (name, [day])
      }
    }
  }
}

test "the year that's written on a stretch's last month isn't replaced" {
  expect date_if_copied("fair June 1998 and July 1999.jpg") == "June 1998 to July 1999"
  expect date_if_copied("a.jpg", "a.jpg = June 1998 & July 1999") == "June 1998 to July 1999"
}

fn two_digits(year: Int) -> Text { (year % 100).zero_pad(2) }

test "any year and the next cover both, alone or at an end of a stretch of years" {
  joiner = each("-", "–", " - ", " to ")
  for year in 1830..2020 {
    both = "{year}{joiner}{two_digits(year + 1)}"
    expect dates_in("Winter {both} Rome") == "{year} to {year + 1}"
    if (year + 1) % 100 is not 1..=12 { continue }
    expect dates_in("{year - 2} to {both}") == "{year - 2} to {year + 1}"
    expect dates_in("{both} to {year + 1}") == "{year} to {year + 1}"
    expect dates_in("{both} to {year + 12}{joiner}{two_digits(year + 13)}")
      == "{year} to {year + 13}"
  }
}

test "any other month in digits is that month, and so is one in a day or a stretch of months" {
  for year in 1995..2015 {
    for at, name in wording.month_names {
      month = "{year}-{two_digits(at + 1)}"
      if two_digits(at + 1) != two_digits(year + 1) { expect dates_in(month) == "{name} {year}" }
      for day in [
        "{month}-14",
        "{year} - 14 {name} {year}",
        "{year} - {two_digits(at + 1)}.14.{year}",
      ] {
        expect dates_in(day).trim_prefix("{year}; ") == "14 {name} {year}"
      }

      expect dates_in("{month} to 2020-08") == dates_in("{name} {year} to August 2020")
      expect dates_in("1990-08 to {month}") == dates_in("August 1990 to {name} {year}")
      if at < 11 {
        expect dates_in("{month} to 12") == dates_in("{name}-December {year}")
      }
    }
  }
}

test "a year and the next aren't taken for a month" {
  expect date_if_copied("School year 2009-10/class.jpg") == "2009 to 2010"
  expect date_if_copied("School year 2009-10/play 14 March 2010.jpg") == "14 March 2010"
  path = each("Winter 2004–05/snow.jpg", "Winter 2004 to 05/snow.jpg", "2004-05 Rome/forum.jpg")
  expect date_if_copied(path) == "2004 to 2005"
  expect date_if_copied("Winter 1904-05/snow.jpg") == "1904 to 1905"
}

test "but nested folders, other months, whole days and stretches of months are what they say" {
  expect date_if_copied("2004/05/forum.jpg") == "May 2004"
  expect date_if_copied("Rome 2004-06/forum.jpg") == "June 2004"
  expect date_if_copied("Family 2001-09/a.jpg") == "September 2001"
  expect date_if_copied("forum 2004-05-14.jpg") == "14 May 2004"
  expect date_if_copied("Rome 2004-05 to 2004-08/forum.jpg") == "May 2004 to August 2004"
}

test "a count, an age or a person after a date doesn't make it a stretch" {
  expect dates_in(each("1998-07-14-21", "1998-07-14 - Jan visits", "14 July 1998 and 2 dogs"))
    == "14 July 1998"
  expect dates_in(each("2005 - 25 years married", "2005-40")) == "2005"
}
