// These tests weigh her date against the other clues. Each kind of clue has its tests beside the
// module that finds it.
import ./sample_surveys { date_alone, dates_of, family }

test "her date wins, and what disagrees is still shown" {
  expect date_alone("2003/1998-06-14.jpg", "1998-06-14.jpg = 1974") == "1974!"
  expect date_alone("1998-06-14.jpg", "1998-06-14.jpg = 1998") == "1998"
  expect date_alone("April 2005/a.jpg", "a.jpg = 3/4/2005") == "3 April 2005"
}

test "her date says probably if a guess chose between its readings" {
  expect date_alone("a.jpg@2005-04-03", "a.jpg = 3/4/2005") == "3 April 2005?"
  expect dates_of(["IMG_1 20 March 2005.jpg", "IMG_2.jpg"], "IMG_2.jpg = 3/4/2005")[1]
    == "3 April 2005?"
  expect date_alone("April 2005/a March 2005.jpg", "a March 2005.jpg = 3/4/2005")
    == "4 March 2005?!"
}

test "clues that each fit the range, but not each other, are shown and change no date" {
  expect date_alone("July 1998/a June 1998.jpg", "a June 1998.jpg = 1998") == "1998!"
  expect date_alone("Christmas 2009.jpg@2009-03-12", family) == "25 December 2009?!"
  expect date_alone("Christmas 2009.jpg@2009-12-28", family) == "25 December 2009?"
  expect dates_of(["IMG_1 June 2009.jpg", "IMG_2 2009.jpg@2009-03-12"])
    == ["June 2009", "June 2009 to December 2009?!"]
}
