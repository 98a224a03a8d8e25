import ./sample_names { dates_in, reading, spellings }
import ./sample_surveys { date_alone, date_with_crowd, plain, taken }
import ./samples { today }

test "a time of day belongs to its date" {
  expect reading(
    each("20050304_101112", "20050304101112", "2005-03-04 at 10.11.12", "20050304_1945")
  ) == "4 March 2005"
}

test "a time of day isn't a second date" {
  expect date_alone("Mar 4, 2005 at 10.11.12 PM.jpg") == "4 March 2005"
}

test "a time of day adds nothing to its date, however they're written" {
  (date, joiner) = (each(spellings(13)), each(" ", "_", ", ", " at "))
  for time in ["10.11.12", "9.05.01 PM", "10-11-12", "10_11_12", "101112", "10111234"] {
    expect dates_in("{date}{joiner}{time}") == "13 June 1955"
  }
}

test "four digits after a day in digits are a year exactly when they can't be a time" {
  // Each day is too late to begin a stretch.
  day = each(
    "20270114",
    "14012027",
    "2027-01-14",
    "14.1.2027",
    "1_14_27",
    "011427",
    "140127",
    "270114",
  )
  (prefix, gap) = (each("", "IMG00012-", "Scan ", "IMG_"), each(" ", "-", "–", "_"))
  for number in 1826..=today.year {
    // After a longer day and an underscore, they may be a count.
    is_year = number % 100 >= 60 and (gap != "_" or day.size == 6)
    var expected = dates_in(if is_year { "{prefix}{day} Gran {number}" } else { "{prefix}{day}" })

    // IMG_2027-01-14-1945 may also be a count and a day, and is read both ways.
    if prefix is "Scan " | "IMG_" and (day, gap) == ("2027-01-14", "-") {
      other = if number < today.year { "14 January {number} or " } else { "" }
      expected = "{if prefix == "Scan " { "copied " } else { "" }}{other}14 January 2027"
    }

    for rest in ["", " (2)", " Gran"] {
      name = "{prefix}{day}{gap}{number}{rest}"
      expect (name, dates_in(name)) == (name, expected)
    }
  }
}

test "nothing after a time makes a month or a rough year of it" {
  expect dates_in("061409_1945{each("-01", ".05", " June", " or so", " onwards")}") == ""
  expect dates_in("061409_1945 June 2009") == "June 2009"
}

test "a stretch or a whole day is no time, and nor is a year that's set apart from the day" {
  for date in ["1945-1950", "1945 to 50", "1930s", "2009-10", "1945 June-August", "1945-05-08"] {
    expect dates_in("Scan 2009-06-14 {date}") == "copied 14 June 2009; {dates_in(date)}"
  }

  for between in ["  ", " - ", ", ", " (", " Gran "] {
    expect dates_in("Scan 2009-06-14{between}1945") == "copied 14 June 2009; 1945"
  }

  // None of these ends in a day in digits.
  for start in ["14 June 2009", "2009-06", "654321", "2009-06-14 10.11.12", "20090614_101112"] {
    expect dates_in("{start} 1945").ends_with("1945")
  }
}

test "a day and a time that could also be a count and a day keep all of their readings" {
  expect dates_in("14-06-09-1945")
    == "9 June 1945 or 6 September 1945 or 14 June 2009 or 9 June 2014"
}

test "a time of day isn't a year, and doesn't beat the camera" {
  for path in [
    "Backup 2015-03-12 1945/IMG_0001.jpg",
    "061409_1945.jpg",
    "IMG00012-20090614-1945.jpg",
    "2009-06-14 2005.jpg",
  ] {
    expect date_with_crowd(taken(path, "2009-06-14")) == "14 June 2009"
  }

  expect date_with_crowd(plain("Scan 2009-06-14 1945.jpg")) == "2015 or earlier"
  expect date_with_crowd(plain("Scan 2009-06-14 1974.jpg")) == "1974"
  expect date_with_crowd(plain("14.06.1998-2001.jpg")) == "14 June 1998 to 2001"
}
