import ./reasons { Reason }
import ./sample_surveys { dates_of, entries_with_crowd, family, marked_date, plain }

test "numbered neighbors bound a picture" {
  expect dates_of(
    ["IMG_1.jpg", "IMG_2 1998.jpg", "IMG_3.jpg", "IMG_4.jpg", "IMG_5.jpg"],
    "IMG_4.jpg = May 2001",
  ) == ["1998 or earlier?", "1998", "1998 to May 2001?", "May 2001", "May 2001 or later?"]
  expect dates_of(["IMG_1 1998.jpg", "IMG_2.jpg@2015-03-12", "IMG_3 1998.jpg"])
    == ["1998", "1998?", "1998"]
  expect dates_of(["a/IMG_1 1998.jpg", "b/IMG_2.jpg"]) == ["1998", "no date"]
}

test "neighbors settle two readings, and give a yearly occasion its year" {
  expect dates_of(["IMG_1 20 March 2005.jpg", "IMG_2 03-04-2005.jpg"])[1] == "3 April 2005?"
  expect dates_of(["IMG_1 4 March 2005.jpg", "IMG_2 03-04-2005.jpg"])[1]
    == "4 March 2005 or 3 April 2005"
  expect dates_of(["IMG_1 1998.jpg", "IMG_2 Christmas.jpg", "IMG_3 June 1999.jpg"], family)[1]
    == "25 December 1998?"
}

test "numbers that are out of order are shown, and date nothing" {
  expect dates_of(["scan1 1980.jpg", "scan2.jpg", "scan3 1960.jpg"])
    == ["1980!", "no date!", "1960!"]
}

test "each picture from the one to the other says which two are out of order" {
  pictures = ["IMG_0001 June 1998.jpg", "IMG_0002.jpg", "IMG_0003 May 1998.jpg"].map(plain)
  found = entries_with_crowd(pictures)
  expect found.map(marked_date) == ["June 1998!", "2015 or earlier!", "May 1998!"]
  clash = Reason {
    text: "IMG_0001 June 1998.jpg is numbered before IMG_0003 May 1998.jpg but dated after it, "
      + "so the numbers between them aren't used.",
    is_conflict: true,
  }

  expect found.all(entry => reasons.reasons(entry).has(clash))
}

test "two pictures that their weaker clues put out of order are shown, and keep their dates" {
  expect dates_of(
    ["1990/IMG_1 Christmas.jpg", "1990/IMG_2 fair.jpg"],
    "Christmas = 25 December\nFair = 3 May",
  ) == ["25 December 1990?!", "3 May 1990?!"]
  expect dates_of(
    ["IMG_1 1990.jpg", "IMG_2 Christmas.jpg", "IMG_3.jpg", "IMG_4 fair.jpg", "IMG_5 1990.jpg"],
    "Christmas = 25 December\nFair = 3 May",
  ) == ["1990", "25 December 1990?!", "1990?", "3 May 1990?!", "1990"]
  expect dates_of(["IMG_1 Dec 1998.jpg", "IMG_2 June 1998.jpg"], "IMG_1 Dec 1998.jpg = 1998")
    == ["1998!", "June 1998!"]
}

test "pictures that were counted separately aren't neighbors" {
  expect dates_of(["IMG-20150312-WA0005.jpg", "IMG-20150313-WA0001.jpg"])
    == ["12 March 2015", "13 March 2015"]
}

test "nor are two boxes of scans that each count from 1" {
  expect dates_of(
    ["Dad scan 1.jpg", "Dad scan 2.jpg", "Mum scan 1.jpg", "Mum scan 2.jpg", "Mum scan 3.jpg"],
    "Mum scan 1.jpg = 1950\nMum scan 3.jpg = 1950",
  ) == ["no date", "no date", "1950", "1950?", "1950"]
}

test "file times in a run date their neighbors, unless they're out of step" {
  expect dates_of(["IMG_1.jpg@2009-06-14", "IMG_2.jpg@2012-01-05", "IMG_3.jpg@2009-06-20"])
    == ["14 June 2009?", "14 June 2009 to 20 June 2009?", "20 June 2009?"]
  expect dates_of(["IMG_1.jpg@2009-06-14", "IMG_2.jpg@2009-06-15"], "IMG_1.jpg = 1974")
    == ["1974", "1974 to 2009?"]
}
