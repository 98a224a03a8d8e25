import ./sample_surveys { date_alone, date_if_copied, dates_of, family }

test "her date wins, and what disagrees is still shown" {
  expect date_alone("2003/1998-06-14.jpg", "1998-06-14.jpg = 1974") == "1974!"
  expect date_alone("1998-06-14.jpg", "1998-06-14.jpg = 1998") == "1998"
  expect date_alone("April 2005/a.jpg", "a.jpg = 3/4/2005") == "3 April 2005"
}

test "her date says probably if a guess chose between its readings" {
  expect date_alone("a.jpg@2005-04-03", "a.jpg = 3/4/2005") == "3 April 2005?"
  expect dates_of(["IMG_1 20 March 2005.jpg", "IMG_2.jpg"], "IMG_2.jpg = 3/4/2005")[1]
    == "3 April 2005?"
  expect date_alone("April 2005/a March 2005.jpg", "a March 2005.jpg = 3/4/2005")
    == "4 March 2005?!"
}

test "clues that each fit the range, but not each other, are shown and change no date" {
  expect date_alone("July 1998/a June 1998.jpg", "a June 1998.jpg = 1998") == "1998!"
  expect date_alone("Christmas 2009.jpg@2009-03-12", family) == "25 December 2009?!"
  expect date_alone("Christmas 2009.jpg@2009-12-28", family) == "25 December 2009?"
  expect dates_of(["IMG_1 June 2009.jpg", "IMG_2 2009.jpg@2009-03-12"])
    == ["June 2009", "June 2009 to December 2009?!"]
}

test "the short end of a stretch is read in the order of the other end" {
  (path, list, date) = each(
    ("canoe.jpg", "canoe.jpg = 14/5/1998 to 6/8", "14 May 1998 to 6 August 1998"),
    ("tent.jpg", "tent.jpg = 5/14/1998 to 6/8", "14 May 1998 to 8 June 1998"),
    ("oar.jpg", "oar.jpg = 1998-05-14 to 06-08", "14 May 1998 to 8 June 1998"),
    ("lake.jpg", "lake.jpg = 3/4/1998 to 6/8", "4 March 1998 to 6 August 1998"),
    ("Lake trip/a.jpg", "Lake trip = 14/5/1998 to 6/8", "14 May 1998 to 6 August 1998"),
    ("fair 14.05.1998 to 06.08.jpg", "", "14 May 1998 to 6 August 1998"),
    ("fair 14.05.1998 to 21.08.jpg", "", "14 May 1998 to 21 August 1998"),
    ("fair 28.06 to 15.07.1998.jpg", "", "28 June 1998 to 15 July 1998"),
  )

  expect date_alone("{path}@2015-03-12", list) == date
}
