import ./sample_names { dates_in, read_name, spellings }
import ./sample_surveys { date_alone, date_if_copied, date_with_crowd, dates_of, plain, taken }
import ./samples { on }
import ./wording

test "dates among other words" {
  expect dates_in(each("IMG_20050304_101112", "IMG-20050304-WA1998", "Lake 2005-03-04 10.11.12"))
    == "4 March 2005"
  expect dates_in(
    each("xmas1998", "Tom 5 1998", "Aunt June 1998", "Aunt Jan 1998", "101 dalmatians 1998")
  ) == "1998"
  expect dates_in("01 - June 1998") == "June 1998"
  expect dates_in(each("Fair 14 and 15 June 1998", "Fair June 14 & 15, 1998"))
    == "14 June 1998 to 15 June 1998"
  expect dates_in("School 2012-13 March 2013") == "2012 to 2013; March 2013"
  expect dates_in("Ann 1974 and Tom 1998") == "1974; 1998"
  expect read_name("Zoë, 3 Mar 1998!").mentions[0].text == "3 Mar 1998"
}

test "a count before a date doesn't hide the date's two readings" {
  expect dates_in("5-03-04-2005") == "5 March 2004 or 3 May 2004 or 4 March 2005 or 3 April 2005"
  expect dates_in("IMG_25_12_25_1998") == "25 December 1998 or 25 December 2025"
  expect dates_in("1-25-12-2005") == "25 December 2005 or 25 January 2012"
  expect dates_in("25-12-98-1999") == "25 December 1998 to 1999"
  expect dates_in("3-4-05 1998") == "4 March 2005 or 3 April 2005; 1998"
}

test "whatever count comes before a date, both of its readings are kept" {
  (prefix, width, gap) = (each("", "IMG_", "Lake "), each(1, 2, 4), each("-", "_", "."))
  either_way = [on("2005-03-04"), on("2005-04-03")]
  for count in 0..100 {
    name = "{prefix}{count.zero_pad(width)}{gap}03{gap}04{gap}2005"
    found = read_name(name).mentions
    expect found.size == 1 and not found[0].is_about_copying
    expect dates.common(found[0].readings, either_way) == either_way
  }
}

fn keeps_both_readings(name: Str) -> Bool {
  either_way = [on("2005-03-04"), on("2005-04-03")]
  [mention] = read_name(name).mentions else return false
  dates.common(mention.readings, either_way) == either_way
}

test "so they are after any camera's count, and whatever stands between their parts" {
  gap = each("-", "_", ".")
  for count in 0..3000 {
    expect keeps_both_readings("IMG_{count.zero_pad(4)}{gap}03{gap}04{gap}2005")
  }

  for other in ["-", "_", ".", " ", ", ", " - "] {
    expect keeps_both_readings("03{gap}04{other}2005")
  }
}

test "both readings stay after a count that looks like a year, or with mixed separators" {
  expect date_alone("IMG_1999_03_04_2005.jpg") == "4 March 1999 or 4 March 2005 or 3 April 2005"
  expect date_alone("03.04-2005.jpg") == "2005"
}

test "a date is found after any short word, but those that loosen it or that only cameras use" {
  letters = "abcdefghijklmnopqrstuvwxyz".char_list()
  pairs = letters.flat_map(first => letters.map(second => "{first}{second}"))
  months = wording.month_names.map(month => month.first_bytes(3).lower_ascii())
  words = (pairs + pairs.flat_map(pair => letters.map(third => "{pair}{third}"))).filter(
    word => not months.has(word)
  )
  date = each("1974", "14 June 1974")
  expect words.filter(word => dates_in("{word} {date}") != date)
    == ["ca", "abt", "dcp", "dsc", "img", "pre"]
}

test "a hash elsewhere in a name doesn't hide its date" {
  (date, hash) = (each(spellings(13) + ["1955"]), each("a1b2c3d4", "102033445566778899"))
  expect dates_in(each("Fair {date} {hash}", "{hash} {date}")) == dates_in(date)
  expect dates_in("Screenshot_1955-06-13-10-11-12_{hash}") == "13 June 1955"
}

test "a person called Sam, or letters that could be a hash, don't hide a name's date" {
  expect date_alone("Uncle Sam 1974.jpg@2009-06-14") == "1974"
  expect date_alone("25Dec1998a.jpg@2009-06-14") == "25 December 1998"
}

test "a day is found whatever its month, and whatever letter follows it" {
  for month in wording.month_names {
    for letter in "abcdefg".chars {
      expect dates_in("25{month.first_bytes(3)}1998{letter}") == "25 {month} 1998"
    }
  }
}

test "numbers that only look like dates" {
  expect dates_in(
    each(
      "IMG_1998",
      "DSC01998",
      "SAM_1998",
      "100_1998",
      "scan1998",
      "sunset 1920x1080",
      "small 1024x2000",
      "Room 2050",
      "550e8400-1987-41d4-a716-44a655b40c00",
      "10152004_102033445566778899_n",
    )
  ) == ""
}

test "no camera's count and no size in pixels is a year" {
  camera = each(
    "IMG_",
    "IMG_E",
    "_MG_",
    "DSC_",
    "_DSC",
    "DSCF",
    "_DSF",
    "DJI_",
    "PIC_",
    "SAM_",
    "GOPR",
    "100_",
  )

  for number in 1800..2100 {
    name = read_name("{camera}{number}")
    expect name.mentions == [] and name.counter?.number == number
    for sign in ["x", "×", " x ", " × "] {
      expect dates_in("sunset {number}{sign}1080") + dates_in("640{sign}{number}") == ""
    }
  }
}

test "digits are read as after IMG_, whatever capitals a camera begins its names with" (
  codes: [u8; 4],
  has_underscore: Bool,
  count: u8,
) {
  letters = codes.map(code => "{Char('A' + code % 26)}").join("")
  word = if has_underscore { letters.first_bytes(3) } else { letters[..] }
  prefix = word.pad_end(4, '_')
  is_month = word is "JUNE" | "JULY" | "SEPT"
    or wording.month_names.any(month => month.first_bytes(3).upper_ascii() == word)
  number = 1800 + Int(count)
  for rest in ["{number}", "{number} (2)", "{number}-06", "{number} Fair 1974", "14 March 1974"] {
    usual = if is_month { "{word} {rest}" } else { "IMG_{rest}" }
    expect dates_in("{prefix}{rest}") == dates_in(usual)
    expect read_name("{prefix}{rest}").counter?.number == read_name(usual).counter?.number
  }
}

test "capitals that spell a month are no camera's, but those that could loosen a date are" {
  for month in wording.month_names {
    expect dates_in("{month.first_bytes(3).upper_ascii()}_1975") == "{month} 1975"
  }

  expect dates_in("JULY1975") == "July 1975" and dates_in("SEPT1975") == "September 1975"
  expect dates_in(each("POST1975", "PRE_1975", "ABT_1975")) == ""
  expect dates_in("PRE_2004-06-14") == "14 June 2004 or earlier"
}

test "a name that's only nearly like a camera's keeps its year" {
  prefix =
    each("USA", "XMAS_", "XMAS-", "PARIS", "XMAs", "Usa_", "USA__", "My XMAS", "_XMAS", "NOËL")
  expect dates_in("{prefix}1975") == "1975"
}

test "a camera's count isn't a year, and doesn't beat the date inside" {
  for path in ["DSCI1950.JPG", "SANY1975.JPG", "CRW_1950.JPG"] {
    expect date_with_crowd(taken(path, "2008-06-14")) == "14 June 2008"
  }

  for (path, date) in [
    ("DSCI1950.JPG", "2015 or earlier"),
    ("JUNE1975.jpg", "June 1975"),
    ("DEC_1975.jpg", "December 1975"),
    ("Xmas1975.jpg", "1975"),
    ("XMAS 1975.jpg", "1975"),
    ("XMAS1975/a.jpg", "1975"),
    ("PIC_2004-06-14.jpg", "14 June 2004"),
  ] {
    expect date_with_crowd(plain(path)) == date
  }
}

test "a count, a size or a person isn't taken for a date" {
  expect date_alone(each("2019/IMG_E1998.jpg", "2019/sunset 1920×1080.jpg")) == "2019"
  expect date_alone("1998 June's wedding.jpg") == "1998"
  expect dates_of(["Holiday 2005-12.jpg", "Holiday 2005-13.jpg"]) == ["2005", "2005"]
}

test "after scan and a space, each real day in words is the scan's, and any other number a count" {
  (year, month) = (each(2008, 2009), each(1..=12))
  name = wording.month_names[month - 1]
  for day in 0..=40 {
    is_real = dates.day_span(year, month, day) is not none
    for date in ["{day} {name}", "{day.zero_pad(2)}-{name.first_bytes(3)}", "{day}th of {name}"] {
      found = read_name("Scan {date} {year}")
      expect found.mentions.map(mention => mention.is_about_copying) == [is_real]
      expect found.counter?.number == if is_real { none } else { day }
      expect found.exact_day() is none
    }

    for count in [
      "Scan {day.zero_pad(3)}",
      "scan{day}",
      "Scan_{day}",
      "Scan {day} -",
      "IMG {day}",
    ] {
      expect dates_in("{count} {name} {year}") == "{name} {year}"
      expect read_name("{count} {name} {year}").counter?.number == day
    }
  }
}

test "the day of a scan hides neither the print's own date nor its count" {
  expect dates_in("Gran 1974 scan 14 June 2009") == "1974; copied 14 June 2009"
  expect dates_in("Scan 14 June 2009 - Gran c. 1920") == "copied 14 June 2009; 1918 to 1922"
  expect read_name("Scan 14 June 2009 (3)").counter?.number == 3
}

test "the day in a scanner's name for a print isn't a count and a month" {
  path = each("Scan 14 June 2009.jpg", "Scan 4th Jun 2009.jpg", "Scan 14 June 2009/Gran.jpg")
  expect date_if_copied(path) == "2015 or earlier"

  count = each("Scan 014", "scan14", "Scan 14 -", "Scan 45")
  expect date_if_copied("{count} June 1974.jpg") == "June 1974"
}

table Piece | text: Str {
  day       | "03"
  late_day  | "31"
  year      | "1998"
  packed    | "19980304"
  month     | "June"
  to        | "to"
  before    | "before"
  about     | "c"
  tilde     | "~"
  ish       | "ish"
  or_later  | " or later"
  camera    | "IMG"
  plural    | "s"
  comma     | ", "
  and_word  | " and "
  dash      | "-"
  space     | " "
  accent    | "é"
}

test "any name can be read, and each date in it has a reading" (pieces: List<Piece>, extra: Text) {
  for mention in read_name(pieces.map(piece => piece.text).join("") + extra).mentions {
    expect not mention.readings.is_empty()
  }
}
