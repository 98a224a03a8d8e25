import ./sample_surveys { date_alone, date_if_copied, dates_of, entries_of, family, pictures_at, surveyed }

test "folders date their pictures, and the nearest name counts most" {
  expect date_alone("1970s/Summer 1974/a.jpg") == "1974"
  expect date_alone("March 2005/03-04-2005.jpg") == "4 March 2005"
  expect date_alone("2005/03-04-2005.jpg") == "4 March 2005 or 3 April 2005"
  expect date_alone("2003/beach 1998.jpg") == "1998?!"
  expect date_alone("2003/1998/beach.jpg") == "1998?!"
  expect date_alone("Backup 2015/1998/beach.jpg") == "1998"
}

test "a date may be spread over folders" {
  expect date_alone(each("1998/06/a.jpg", "1998/June/a.jpg", "1998/06/77/a.jpg")) == "June 1998"
  expect date_alone("1998/06/14/a.jpg") == "14 June 1998"
  expect date_alone(each("1998/99/a.jpg", "1998/6/a.jpg", "1998/03-04/a.jpg")) == "1998"
}

test "the top folder's name is a clue" {
  expect dates_of(["06/a.jpg"], top_name: "1998") == ["June 1998"]
}

test "her date wins, and what disagrees is still shown" {
  expect date_alone("2003/1998-06-14.jpg", "1998-06-14.jpg = 1974") == "1974!"
  expect date_alone("1998-06-14.jpg", "1998-06-14.jpg = 1998") == "1998"
  expect date_alone("April 2005/a.jpg", "a.jpg = 3/4/2005") == "3 April 2005"
}

test "a stretch in digits keeps its last day, in her list or in a name" {
  expect date_alone("a.jpg", "a.jpg = 13/6/05 - 20/06/2005") == "13 June 2005 to 20 June 2005"
  expect date_alone("a.jpg", "a.jpg = 13/06/55 - 20/06/55") == "13 June 1955 to 20 June 1955"
  expect date_alone("20050304-20050310/a.jpg") == "4 March 2005 to 10 March 2005"
}

test "a time of day isn't a second date" {
  expect date_alone("Mar 4, 2005 at 10.11.12 PM.jpg") == "4 March 2005"
}

test "a folder that names a stretch isn't dated by just one end of it" {
  expect date_alone("July and August 1998/a.jpg") == "July 1998 to August 1998"
  expect date_alone("1998 June-August/a.jpg") == "June 1998 to August 1998"
  expect date_alone("14-21.07.1998/a.jpg") == "14 July 1998 to 21 July 1998"
  expect date_alone("Family 1960-75/a.jpg") == "1960 to 1975"
}

test "a count, a size or a person isn't taken for a date" {
  expect date_alone(each("2019/IMG_E1998.jpg", "2019/sunset 1920×1080.jpg")) == "2019"
  expect date_alone("1998 June's wedding.jpg") == "1998"
  expect dates_of(["Holiday 2005-12.jpg", "Holiday 2005-13.jpg"]) == ["2005", "2005"]
}

test "both readings stay after a count that looks like a year, or with mixed separators" {
  expect date_alone("IMG_1999_03_04_2005.jpg") == "4 March 1999 or 4 March 2005 or 3 April 2005"
  expect date_alone("03.04-2005.jpg") == "2005"
}

test "a lone file time dates a picture that has nothing else" {
  expect date_alone("a.jpg@2009-06-14") == "14 June 2009?"
  expect date_alone(each("Scans/a.jpg@2009-06-14", "Backup 2009/a.jpg@2009-06-14"))
    == "2009 or earlier"
  expect date_alone("Christmas.jpg@2009-12-25", family) == "25 December 2009?"
  expect date_alone("Christmas.jpg@2009-06-14", family) == "2009 or earlier"
}

test "a person called Sam, or letters that could be a hash, don't hide a name's date" {
  expect date_alone("Uncle Sam 1974.jpg@2009-06-14") == "1974"
  expect date_alone("25Dec1998a.jpg@2009-06-14") == "25 December 1998"
}

test "the day of a scan or a backup isn't passed off as a picture's" {
  expect dates_of(["a.jpg@2009-06-14"], top_name: "Scans") == ["2009 or earlier"]
  expect date_alone(each("Backup of 2015-03-12/a.jpg", "2015-03-12 import/a.jpg")) == "no date"
}

test "a folder's pictures get the same dates, whether it or its parent is surveyed" {
  top = each("Scans", "Old slides", "Backup 2009", "2005", "03-04-2005", "Christmas", "Lake trip")
  (below, name) = (each("", "06/", "1970s/", "scanned/"), each("", "2009", "03-04-2005", "wedding"))
  saved = each("2005-04-03", "2009-12-25")
  paths = ["{below}IMG_1 {name}.jpg@{saved}", "{below}IMG_2.jpg@2010-01-01", "a {name}.jpg@{saved}"]
  expect dates_of(paths, family, top) == dates_of(paths.map(path => "{top}/{path}"), family)
}

test "a file time never turns a year into a day" {
  expect date_alone(each("2009/a.jpg@2009-06-14", "2009/a.jpg@2009-01-01", "2009/a.jpg@2015-01-01"))
    == "2009"
  expect date_if_copied("2009/a.jpg", day: each("2008-12-31", "2009-01-01", "2009-06-14")) == "2009"
  expect date_if_copied("2010s/a.jpg") == "2010 to 2015"
}

test "a copying day only says how late a picture can be" {
  expect date_if_copied("a.jpg") == "2015 or earlier"
  expect date_if_copied("2015-03-12/a.jpg") == "12 March 2015?"
  expect date_if_copied("03-04-2005.jpg", day: "2005-04-03") == "4 March 2005 or 3 April 2005"
  expect date_if_copied("03-04-2005.jpg", day: "2005-03-20") == "4 March 2005"
}

test "a camera's burst isn't a copy, but files that are named for another day are" {
  for (named, kind) in [("20150312", stamps.Kind.lone), ("20150311", :copied)] {
    paths = List.filled_by(5, at => "IMG_{named}_WA000{at}.jpg@2015-03-12")
    expect entries_of(paths).all(entry => entry.stamp.kind == kind)
  }
}

test "a file time can settle two readings, or conflict with a name" {
  expect date_alone("03-04-2005.jpg@2005-04-03") == "3 April 2005?"
  expect date_alone("03-04-2005.jpg@2005-04-09") == "4 March 2005 or 3 April 2005"
  expect date_alone("2019.jpg@2015-03-12") == "2019?!"
  expect date_alone("2015-03-13.jpg@2015-03-12") == "13 March 2015"
}

test "numbered neighbors bound a picture" {
  expect dates_of(
    ["IMG_1.jpg", "IMG_2 1998.jpg", "IMG_3.jpg", "IMG_4.jpg", "IMG_5.jpg"],
    "IMG_4.jpg = May 2001",
  ) == ["1998 or earlier?", "1998", "1998 to May 2001?", "May 2001", "May 2001 or later?"]
  expect dates_of(["IMG_1 1998.jpg", "IMG_2.jpg@2015-03-12", "IMG_3 1998.jpg"])
    == ["1998", "1998?", "1998"]
  expect dates_of(["a/IMG_1 1998.jpg", "b/IMG_2.jpg"]) == ["1998", "no date"]
}

test "neighbors settle two readings, and give a yearly occasion its year" {
  expect dates_of(["IMG_1 20 March 2005.jpg", "IMG_2 03-04-2005.jpg"])[1] == "3 April 2005?"
  expect dates_of(["IMG_1 4 March 2005.jpg", "IMG_2 03-04-2005.jpg"])[1]
    == "4 March 2005 or 3 April 2005"
  expect dates_of(["IMG_1 1998.jpg", "IMG_2 Christmas.jpg", "IMG_3 June 1999.jpg"], family)[1]
    == "25 December 1998?"
}

test "her date says probably if a guess chose between its readings" {
  expect date_alone("a.jpg@2005-04-03", "a.jpg = 3/4/2005") == "3 April 2005?"
  expect dates_of(["IMG_1 20 March 2005.jpg", "IMG_2.jpg"], "IMG_2.jpg = 3/4/2005")[1]
    == "3 April 2005?"
  expect date_alone("April 2005/a March 2005.jpg", "a March 2005.jpg = 3/4/2005")
    == "4 March 2005?!"
}

test "numbers that are out of order are shown, and date nothing" {
  expect dates_of(["scan1 1980.jpg", "scan2.jpg", "scan3 1960.jpg"])
    == ["1980!", "no date!", "1960!"]
}

test "pictures that were counted separately aren't neighbors" {
  expect dates_of(["IMG-20150312-WA0005.jpg", "IMG-20150313-WA0001.jpg"])
    == ["12 March 2015", "13 March 2015"]
}

test "nor are two boxes of scans that each count from 1" {
  expect dates_of(
    ["Dad scan 1.jpg", "Dad scan 2.jpg", "Mum scan 1.jpg", "Mum scan 2.jpg", "Mum scan 3.jpg"],
    "Mum scan 1.jpg = 1950\nMum scan 3.jpg = 1950",
  ) == ["no date", "no date", "1950", "1950?", "1950"]
}

test "clues that each fit the range, but not each other, are shown and change no date" {
  expect date_alone("July 1998/a June 1998.jpg", "a June 1998.jpg = 1998") == "1998!"
  expect date_alone("Christmas 2009.jpg@2009-03-12", family) == "25 December 2009?!"
  expect date_alone("Christmas 2009.jpg@2009-12-28", family) == "25 December 2009?"
  expect dates_of(["IMG_1 June 2009.jpg", "IMG_2 2009.jpg@2009-03-12"])
    == ["June 2009", "June 2009 to December 2009?!"]
}

test "so are two pictures that their weaker clues put out of order" {
  expect dates_of(
    ["1990/IMG_1 Christmas.jpg", "1990/IMG_2 fair.jpg"],
    "Christmas = 25 December\nFair = 3 May",
  ) == ["25 December 1990?!", "3 May 1990?!"]
  expect dates_of(
    ["IMG_1 1990.jpg", "IMG_2 Christmas.jpg", "IMG_3.jpg", "IMG_4 fair.jpg", "IMG_5 1990.jpg"],
    "Christmas = 25 December\nFair = 3 May",
  ) == ["1990", "25 December 1990?!", "1990?", "3 May 1990?!", "1990"]
  expect dates_of(["IMG_1 Dec 1998.jpg", "IMG_2 June 1998.jpg"], "IMG_1 Dec 1998.jpg = 1998")
    == ["1998!", "June 1998!"]
}

test "file times in a run date their neighbors, unless they're out of step" {
  expect dates_of(["IMG_1.jpg@2009-06-14", "IMG_2.jpg@2012-01-05", "IMG_3.jpg@2009-06-20"])
    == ["14 June 2009?", "14 June 2009 to 20 June 2009?", "20 June 2009?"]
  expect dates_of(["IMG_1.jpg@2009-06-14", "IMG_2.jpg@2009-06-15"], "IMG_1.jpg = 1974")
    == ["1974", "1974 to 2009?"]
}

test "one picture settles its folder's date, unless another disagrees" {
  paths: List<Text> = [
    "03-04-2005/a.jpg", "03-04-2005/b.jpg", "03-04-2005/more/c.jpg", "x/03-04-2005/d.jpg",
  ]
  both = "4 March 2005 or 3 April 2005"
  expect dates_of(paths, "a.jpg = 3 April 2005")
    == ["3 April 2005", "3 April 2005?", "3 April 2005?", both]
  expect dates_of(paths, "a.jpg = 3 April 2005\nb.jpg = March 2005")[2] == both
  expect dates_of(paths, "a.jpg = 1974")[1] == both
}

test "pictures that read their folder's date in opposite ways are shown as a conflict" {
  expect dates_of(["03-04-2005/a March 2005.jpg", "03-04-2005/b April 2005.jpg"])
    == ["4 March 2005!", "3 April 2005!"]
}

type Evidence = name | folder | her_date | name_under_her_year | neighbor | yearly_occasion

// Returns pictures, and lines for her list, that put the first picture in this month of 2005.
fn Evidence.of_month(self, folder: Str, who: Str, month: Str) -> (List<Text>, Text) {
  (plain, named) = ("{folder}/{who}.jpg", "{folder}/{who} {month} 2005.jpg")
  match self {
    :name => ([named], "")
    :folder => (["{folder}/{month} 2005/{who}.jpg"], "")
    :her_date => ([plain], "{plain} = {month} 2005\n")
    :name_under_her_year => ([named], "{named} = 2005\n")
    :neighbor => (["{folder}/{who} 01.jpg", "{folder}/{who} 02 in {month} 2005.jpg"], "")
    :yearly_occasion => ([plain], "{who} = {month}\n")
  }
}

test "a date that pictures share is in conflict exactly when they need different readings of it" {
  (tom_folder, ann_folder, line, is_one_day) = each(
    ("03-04-2005", "03-04-2005", "", true),
    ("03-04-05/x", "03-04-05/y", "", true),
    ("x/Fair", "y/Fair", "Fair = 3/4/2005", true),
    ("x/03-04-2005", "y/03-04-2005", "", false),
    ("Fair", "Fair", "Fair = 4 March 2005\nFair = 3 April 2005", false),
  )

  (tom_month, ann_month) = (each("March", "April"), each("March", "April"))
  (toms, tom_lines) = each(Evidence.all).of_month(tom_folder, "Tom", tom_month)
  (anns, ann_lines) = each(Evidence.all).of_month(ann_folder, "Ann", ann_month)
  paths = toms + anns
  marked = dates_of(paths, tom_lines + ann_lines + line).count(date => date.ends_with("!"))
  expect marked == if is_one_day and tom_month != ann_month { 2 } else { 0 }
}

fn asked(paths: [Text], list: Str = "") -> List<Text> {
  found = surveyed(pictures_at(paths), list)
  found.questions.map(question => "{found.entries[question.entry].path} {question.helps}")
}

fn series(prefix: Str, count: Size) -> List<Text> {
  List.filled_by(count, at => "{prefix}{at + 1}.jpg")
}

test "asks about the middle of the longest stretches first" {
  paths = series("a", 3) + series("b", 9) + ["alone.jpg", "03-04-2005/x.jpg", "03-04-2005/y.jpg"]
  expect asked(paths) == ["b5.jpg 8", "a2.jpg 2", "03-04-2005/x.jpg 1"]
}

test "an answer splits its stretch, and isn't asked for again" {
  expect asked(series("b", 9), "b4.jpg = 14 June 1998") == ["b7.jpg 4", "b2.jpg 2"]
  expect asked(series("b", 3), "b2.jpg = 1998") == ["b1.jpg 1"]
  expect asked(series("June 1998/b", 9)).is_empty()
}

test "an answer that rules out a reading also helps those that the other reading narrows" {
  paths: List<Text> = [
    "IMG_1 January-February 2005.jpg",
    "IMG_2 1 January to 20 March 2005.jpg",
    "IMG_3 03-04-2005.jpg",
    "IMG_4 25 March to 30 June 2005.jpg",
  ]
  expect asked(paths) == ["IMG_2 1 January to 20 March 2005.jpg 3"]
}

test "but not through a yearly occasion that takes its year from its neighbors" {
  paths: List<Text> = [
    "IMG_1 January-March 1999.jpg",
    "IMG_2 1999.jpg",
    "IMG_3 fair.jpg",
    "IMG_4 2000s.jpg",
  ]
  expect asked(paths, "Fair = 3 May") == ["IMG_2 1999.jpg 2"]
}

test "no question offers an answer that would only move a conflict" {
  expect asked(["IMG_1 03-04-2005.jpg", "IMG_2 25 March to 30 June 2005.jpg", "IMG_3 1990.jpg"])
    == ["IMG_2 25 March to 30 June 2005.jpg 1"]
  expect asked(series("b", 7), "b6.jpg = 1980\nb7.jpg = 1960") == ["b3.jpg 4"]

  paths: List<Text> = [
    "IMG_1.jpg", "IMG_2 2000.jpg", "IMG_3 fair.jpg", "IMG_4 2000.jpg", "IMG_5 1999.jpg",
  ]
  expect asked(paths, "Fair = 17 January") == ["IMG_2 2000.jpg 1"]
}

test "nor does it count on an answer that lies between the picture's readings" {
  paths: List<Text> = [
    "IMG_1 1998.jpg",
    "IMG_2 fair.jpg",
    "IMG_3 2000s.jpg",
    "IMG_4 February 2000.jpg",
    "IMG_5 1990.jpg",
  ]
  expect asked(paths, "Fair = 2 February") == ["IMG_1 1998.jpg 1"]
}

test "each folder that could be read either way gets a question" {
  paths = series("03-04-2005/a", 1)
    + series("03-04-2005/b", 1)
    + series("05-06-2005/a", 2)
    + series("05-06-2005/b", 1)
  expect asked(paths) == ["05-06-2005/a2.jpg 2", "03-04-2005/a1.jpg 1"]
}

test "asks only a few questions" {
  paths = ["a", "b", "c", "d", "e", "f", "g"].flat_map(prefix => series(prefix, 2))
  expect asked(paths).size == 5
}

test "a word or a sign that loosens a year isn't passed over" {
  stem = each(
    "Gran c. 1920",
    "Gran c1920",
    "Gran abt 1920",
    "Gran ~1920",
    "Gran 1920ish",
    "ca 1920/Gran",
  )
  expect date_if_copied("{stem}.jpg") == "1918 to 1922"
  expect date_if_copied(each("house pre-1980.jpg", "house 1980 or earlier.jpg"))
    == "1980 or earlier"
  expect date_if_copied(each("house post-1980.jpg", "house 1980 onwards.jpg")) == "1980 to 2015"
  expect date_if_copied("pre-school 1980.jpg") == "1980"
}

test "nor is one that loosens a month, a day or a stretch" {
  expect date_if_copied("Gran about June 1975.jpg") == "April 1975 to August 1975"
  expect date_if_copied("Gran about 1 March 1976.jpg") == "28 February 1976 to 3 March 1976"
  expect date_if_copied("Gran about 1970s.jpg") == "1968 to 1981"
  expect date_if_copied("Gran c. 1974-78.jpg") == "1972 to 1980"
  expect date_if_copied("picnic about 03-04-2005.jpg")
    == "2 March 2005 to 6 March 2005 or 1 April 2005 to 5 April 2005"
}

test "a year and the next aren't taken for a month" {
  expect date_if_copied("School year 2009-10/class.jpg") == "2009 to 2010"
  expect date_if_copied("School year 2009-10/play 14 March 2010.jpg") == "14 March 2010"
  path = each("Winter 2004–05/snow.jpg", "Winter 2004 to 05/snow.jpg", "2004-05 Rome/forum.jpg")
  expect date_if_copied(path) == "2004 to 2005"
  expect date_if_copied("Winter 1904-05/snow.jpg") == "1904 to 1905"
}

test "but nested folders, other months, whole days and stretches of months are what they say" {
  expect date_if_copied("2004/05/forum.jpg") == "May 2004"
  expect date_if_copied("Rome 2004-06/forum.jpg") == "June 2004"
  expect date_if_copied("Family 2001-09/a.jpg") == "September 2001"
  expect date_if_copied("forum 2004-05-14.jpg") == "14 May 2004"
  expect date_if_copied("Rome 2004-05 to 2004-08/forum.jpg") == "May 2004 to August 2004"
}

test "a list of days, months or years isn't dated by just one of them" {
  days = each("14, 15, 16 June 1998", "14, 15 and 16 June 1998", "June 14, 15, 16, 1998")
  expect date_if_copied("fair {days}.jpg") == "14 June 1998 to 16 June 1998"
  expect date_if_copied("fair June, July, August 1998.jpg") == "June 1998 to August 1998"
  expect date_if_copied("fair 1974 or 1975.jpg") == "1974 to 1975"
  expect date_if_copied("fair 1974, 1975 & 1978.jpg") == "1974 to 1978"
  expect date_if_copied(each("IMG_14, 16 June 1998.jpg", "fair June 16, 1998.jpg"))
    == "16 June 1998"
}

test "the day in a scanner's name for a print isn't a count and a month" {
  path = each("Scan 14 June 2009.jpg", "Scan 4th Jun 2009.jpg", "Scan 14 June 2009/Gran.jpg")
  expect date_if_copied(path) == "2015 or earlier"

  count = each("Scan 014", "scan14", "Scan 14 -", "Scan 45")
  expect date_if_copied("{count} June 1974.jpg") == "June 1974"
}

test "the year that's written on a stretch's last month isn't replaced" {
  expect date_if_copied("fair June 1998 and July 1999.jpg") == "June 1998 to July 1999"
  expect date_if_copied("a.jpg", "a.jpg = June 1998 & July 1999") == "June 1998 to July 1999"
}

test "the short end of a stretch is read in the order of the other end" {
  (path, list, date) = each(
    ("canoe.jpg", "canoe.jpg = 14/5/1998 to 6/8", "14 May 1998 to 6 August 1998"),
    ("tent.jpg", "tent.jpg = 5/14/1998 to 6/8", "14 May 1998 to 8 June 1998"),
    ("oar.jpg", "oar.jpg = 1998-05-14 to 06-08", "14 May 1998 to 8 June 1998"),
    ("lake.jpg", "lake.jpg = 3/4/1998 to 6/8", "4 March 1998 to 6 August 1998"),
    ("Lake trip/a.jpg", "Lake trip = 14/5/1998 to 6/8", "14 May 1998 to 6 August 1998"),
    ("fair 14.05.1998 to 06.08.jpg", "", "14 May 1998 to 6 August 1998"),
    ("fair 14.05.1998 to 21.08.jpg", "", "14 May 1998 to 21 August 1998"),
    ("fair 28.06 to 15.07.1998.jpg", "", "28 June 1998 to 15 July 1998"),
  )

  expect date_alone("{path}@2015-03-12", list) == date
}
