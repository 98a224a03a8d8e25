import ./sample_surveys { date_alone, date_if_copied, dates_of, family }

test "her date wins, and what disagrees is still shown" {
  expect date_alone("2003/1998-06-14.jpg", "1998-06-14.jpg = 1974") == "1974!"
  expect date_alone("1998-06-14.jpg", "1998-06-14.jpg = 1998") == "1998"
  expect date_alone("April 2005/a.jpg", "a.jpg = 3/4/2005") == "3 April 2005"
}

test "a stretch in digits keeps its last day, in her list or in a name" {
  expect date_alone("a.jpg", "a.jpg = 13/6/05 - 20/06/2005") == "13 June 2005 to 20 June 2005"
  expect date_alone("a.jpg", "a.jpg = 13/06/55 - 20/06/55") == "13 June 1955 to 20 June 1955"
  expect date_alone("20050304-20050310/a.jpg") == "4 March 2005 to 10 March 2005"
}

test "a folder that names a stretch isn't dated by just one end of it" {
  expect date_alone("July and August 1998/a.jpg") == "July 1998 to August 1998"
  expect date_alone("1998 June-August/a.jpg") == "June 1998 to August 1998"
  expect date_alone("14-21.07.1998/a.jpg") == "14 July 1998 to 21 July 1998"
  expect date_alone("Family 1960-75/a.jpg") == "1960 to 1975"
}

test "her date says probably if a guess chose between its readings" {
  expect date_alone("a.jpg@2005-04-03", "a.jpg = 3/4/2005") == "3 April 2005?"
  expect dates_of(["IMG_1 20 March 2005.jpg", "IMG_2.jpg"], "IMG_2.jpg = 3/4/2005")[1]
    == "3 April 2005?"
  expect date_alone("April 2005/a March 2005.jpg", "a March 2005.jpg = 3/4/2005")
    == "4 March 2005?!"
}

test "clues that each fit the range, but not each other, are shown and change no date" {
  expect date_alone("July 1998/a June 1998.jpg", "a June 1998.jpg = 1998") == "1998!"
  expect date_alone("Christmas 2009.jpg@2009-03-12", family) == "25 December 2009?!"
  expect date_alone("Christmas 2009.jpg@2009-12-28", family) == "25 December 2009?"
  expect dates_of(["IMG_1 June 2009.jpg", "IMG_2 2009.jpg@2009-03-12"])
    == ["June 2009", "June 2009 to December 2009?!"]
}

test "a year and the next aren't taken for a month" {
  expect date_if_copied("School year 2009-10/class.jpg") == "2009 to 2010"
  expect date_if_copied("School year 2009-10/play 14 March 2010.jpg") == "14 March 2010"
  path = each("Winter 2004–05/snow.jpg", "Winter 2004 to 05/snow.jpg", "2004-05 Rome/forum.jpg")
  expect date_if_copied(path) == "2004 to 2005"
  expect date_if_copied("Winter 1904-05/snow.jpg") == "1904 to 1905"
}

test "but nested folders, other months, whole days and stretches of months are what they say" {
  expect date_if_copied("2004/05/forum.jpg") == "May 2004"
  expect date_if_copied("Rome 2004-06/forum.jpg") == "June 2004"
  expect date_if_copied("Family 2001-09/a.jpg") == "September 2001"
  expect date_if_copied("forum 2004-05-14.jpg") == "14 May 2004"
  expect date_if_copied("Rome 2004-05 to 2004-08/forum.jpg") == "May 2004 to August 2004"
}

test "the year that's written on a stretch's last month isn't replaced" {
  expect date_if_copied("fair June 1998 and July 1999.jpg") == "June 1998 to July 1999"
  expect date_if_copied("a.jpg", "a.jpg = June 1998 & July 1999") == "June 1998 to July 1999"
}

test "the short end of a stretch is read in the order of the other end" {
  (path, list, date) = each(
    ("canoe.jpg", "canoe.jpg = 14/5/1998 to 6/8", "14 May 1998 to 6 August 1998"),
    ("tent.jpg", "tent.jpg = 5/14/1998 to 6/8", "14 May 1998 to 8 June 1998"),
    ("oar.jpg", "oar.jpg = 1998-05-14 to 06-08", "14 May 1998 to 8 June 1998"),
    ("lake.jpg", "lake.jpg = 3/4/1998 to 6/8", "4 March 1998 to 6 August 1998"),
    ("Lake trip/a.jpg", "Lake trip = 14/5/1998 to 6/8", "14 May 1998 to 6 August 1998"),
    ("fair 14.05.1998 to 06.08.jpg", "", "14 May 1998 to 6 August 1998"),
    ("fair 14.05.1998 to 21.08.jpg", "", "14 May 1998 to 21 August 1998"),
    ("fair 28.06 to 15.07.1998.jpg", "", "28 June 1998 to 15 July 1998"),
  )

  expect date_alone("{path}@2015-03-12", list) == date
}
