import ./samples { today }
import ./wording

fn runs_of(stems: [Str]) -> List<List<Int>> {
  runs(read_together(stems, today.year).map(name => name.counter))
}

fn first_date(stems: [Str]) -> Text {
  wording.readings_text(
    (read_together(stems, today.year)[0].mentions.first() else return "none").readings
  )
}

test "a run is one series, without a big jump" {
  expect runs_of(["IMG_0010", "DSC_0011", "Fair 1998 img_9", "IMG_0030 (2)", "IMG_0051", "cat"])
    == [[2, 0, 3]]
  expect runs_of(["Fair (2)", "Fair (1)", "Lake (3)"]) == [[1, 0]]
  expect runs_of(["002 Tom at 5", "001 Ann", "3 dogs"]) == [[1, 0]]
  expect runs_of(["100_1998", "100_1999", "101_2000"]) == [[0, 1]]
}

test "dates and ages aren't counts" {
  expect runs_of(["IMG_20050304_101112", "IMG_20050304_101113"]).is_empty()
  expect runs_of(["Tom 1998", "Tom 1999", "Ann 5 years", "Ann 6 years"]).is_empty()
}

test "the other names show whether a number is a date" {
  expect first_date(["Holiday 1998-06", "Holiday 1998-07"]) == "June 1998"
  expect first_date(["Holiday 1998-06", "Holiday 1998-13"]) == "1998"
  expect first_date(["Picture 2020", "Picture 2021"]) == "2020"
  expect first_date(["Picture 2020", "Picture 2031"]) == "none"
  expect first_date(["post 2020", "post 2031"]) == "none"
  expect first_date(["Box C 1998-06", "Box C 1998-13"]) == "1996 to 2000"
}

test "two sets that each count from 1 are two runs, whatever word stands before the count" {
  (one, other) = each(("Mum", "Dad"), ("1998", "1999"), ("Box A", "Box B"), ("", "Fair"))
  (word, size) = (each("scan ", "IMG_", "DSC", "WA", "photo "), each(2..5))
  stems = List.filled_by(size, at => "{one} {word}000{at + 1}")
    + List.filled_by(3, at => "{other} {word}000{at + 1}")
  expect runs_of(stems.map(stem => stem[..])).sorted()
    == [List.filled_by(size, at => Int(at)), List.filled_by(3, at => size + at)]
}

test "a count that starts again each day makes a run of each day, whichever numbers were kept" {
  (first, second) = (each(0..8), each(0..8))
  stems = [(12, first), (12, first + 2), (13, second), (13, second + 2)].map(
    ((day, number)) => "IMG-201503{day}-WA000{number}"
  )
  expect runs_of(stems.map(stem => stem[..])) == [[0, 1], [2, 3]]
}

test "a year and the next make no counts of the months beside them, and no dates of the counts" {
  expect first_date(["Trip 2009-10", "Trip 2009-09", "Trip 2009-11"]) == "2009 to 2010"
  expect first_date(["Trip 2009-09", "Trip 2009-10", "Trip 2009-11"]) == "September 2009"
  dash = each("-", "–", " - ")
  stems = [10, 11, 12, 13].map(number => "Trip 2009{dash}{number}")
  expect first_date(stems.map(stem => stem[..])) == "2009"
}

test "a count that passes 12 is no month and no range, in any year" {
  size = each(13, 14, 21, 27)
  for year in 1900..=today.year {
    stems = List.filled_by(size, at => "Holiday {year}-{(at + 1).zero_pad(2)}")
    for name in read_together(stems.map(stem => stem[..]), today.year) {
      expect name.mentions.map(mention => wording.readings_text(mention.readings)) == ["{year}"]
    }
  }
}

test "what could be a time is only a count in a run of counts" {
  expect runs_of(["2009-06-14 2027", "2009-06-14 2028"]) == [[0, 1]]
  expect runs_of(["123 2009-06-14 1945", "124 2009-06-15 1930"]) == [[0, 1]]
  expect runs_of(["Scan 2009-06-14 1959", "Scan 2009-06-14 1974"]).is_empty()
}
