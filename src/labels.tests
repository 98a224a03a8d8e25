import ./sample_surveys { entries_of }
import ./samples { today }

fn labels_of(paths: [Text], list: Str = "") -> List<Text> {
  entries_of(paths, list).map(entry => label(entry, today))
}

fn label_of(path: Str, list: Str = "") -> Text { labels_of([Text(path)], list)[0] }

test "a stretch gets its middle day, or the earlier of two" {
  expect label_of("snow February 2004.jpg") == "about 15 February 2004"
  expect label_of("ice February 2003.jpg") == "about 14 February 2003"
  expect label_of("party 31 December 1999 to 1 January 2000.jpg") == "about 31 December 1999"

  // Days before 1970 have negative numbers.
  expect label_of("ice February 1963.jpg") == "about 14 February 1963"
  expect label_of("party 31 December 1969 to 1 January 1970.jpg") == "about 31 December 1969"
}

test "so does a month in digits, and a stretch that covers both ways to read its ends" {
  expect label_of("fair 2009.10.jpg") == "about 16 October 2009"
  expect label_of("trip 01-06-2005 to 03-06-2005.jpg") == "about 21 March 2005"
}

test "a stretch of over 400 days keeps its heading" {
  expect label_of("posting 10 March 2003 to 12 April 2004.jpg") == "about 25 September 2003"
  expect label_of("voyage 10 March 2003 to 13 April 2004.jpg") == "10 March 2003 to 13 April 2004"
}

test "so do a known day, an open end and several readings" {
  expect label_of("fair 14 June 2004.jpg") == "14 June 2004"
  expect label_of("barn before June 1980.jpg") == "June 1980 or earlier"
  expect label_of("barn after June 1980.jpg") == "June 1980 or later"
  expect label_of("barn.jpg") == "no date"
  expect label_of("picnic 03-04-2005.jpg") == "4 March 2005 or 3 April 2005"
  expect label_of("fair.jpg", "Fair = June 1998\nFair = July 1998") == "June 1998 or July 1998"
}

test "her date for a picture is kept, but an occasion's gets a middle day" {
  expect label_of("canoe.jpg", "canoe.jpg = 14-21 July 1998") == "14 July 1998 to 21 July 1998"
  expect label_of("Lake trip/tent.jpg", "Lake trip = 14-21 July 1998") == "about 17 July 1998"
}

test "a picture that's known only by its year gets no day" {
  for year in dates.first_year..=today.year { expect label_of("barn {year}.jpg") == "{year}" }
  expect label_of("1998/barn.jpg") == "1998"
  expect label_of("barn January to December 1998.jpg") == "1998"
  expect label_of("fair.jpg", "Fair = 1998") == "1998"
  expect label_of("2003/barn 1998.jpg") == "1998 (probably)"
  expect labels_of(["scan1 1998.jpg", "scan2.jpg", "scan3 1998.jpg"])[1] == "1998 (probably)"
}

test "one that's known by more than its year does" {
  expect label_of("posting July 1998 to June 1999.jpg") == "about 30 December 1998"
  expect label_of("posting January to November 1998.jpg") == "about 16 June 1998"
  expect labels_of(["scan1 1 December 1998.jpg", "scan2 1998.jpg"])[1] == "about 16 December 1998"
}

// Today is 7 January 2027.
test "only the days up to the file's count, or up to today if that's earlier" {
  (path, saved, expected) = each(
    ("snow March 2015.jpg", "2015-03-01", "about 1 March 2015"),
    ("snow March 2015.jpg", "2015-03-13", "about 7 March 2015"),
    ("snow March 2015.jpg", "2015-02-28", "about 16 March 2015"),
    ("snow 2-30 January 2027.jpg", "2027-01-08", "about 4 January 2027"),
    ("snow 2-30 January 2027.jpg", "1970-01-01", "about 4 January 2027"),
    ("snow 2-30 January 2027.jpg", "2027-01-20", "about 4 January 2027"),
    ("snow 2-30 January 2027.jpg", "2015-03-12", "about 16 January 2027"),
    ("snow 8-30 January 2027.jpg", "2027-01-08", "about 8 January 2027"),
    ("snow 8-30 January 2027.jpg", "1970-01-01", "about 19 January 2027"),
  )

  expect label_of("{path}@{saved}") == expected
}

test "a picture that was copied yesterday isn't labeled with a day to come" {
  paths: List<Str> = ["IMG_01 2 January 2027.jpg", "IMG_02.jpg", "x.jpg", "y.jpg", "z.jpg"]
  expect labels_of(paths.map(path => "{path}@2027-01-06"))[1] == "about 4 January 2027"
}
