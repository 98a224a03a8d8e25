fn says(name: Str, line: Str) -> Bool { mentions(words(name), words(line)) }

test "X and Y may be several words, and have links of their own" {
  (one, other) = each(
    ("the wedding of Ruth and Tom", "Ruth and Tom's wedding"),
    ("golden wedding of Aunt Ruth", "Aunt Ruth's golden wedding"),
    ("Trip to the Isle of Wight", "Isle of Wight trip"),
    ("wedding of the son of Ruth", "Ruth's son's wedding"),
    ("5th birthday of Tom", "Tom's 5th birthday"),
  )

  expect says(one, other) and says(other, one)
}

test "a link doesn't bring words together that stand apart" {
  expect not says(
    each("wedding of Bob - Ruth", "Ruth goes to a wedding", "end of wedding, Ruth"),
    "Ruth's wedding",
  )
}

test "a number in a line is one of its words" {
  expect says(each("Tom 1985 5TH birthday", "Tom's 5th (3-5-1985) birthday"), "Tom's 5th birthday")
  expect not says(each("Tom's 6th birthday 5", "Tom 3-5-1986 6th birthday"), "Tom's 5th birthday")
  expect says(each("Lake 2-7-1998 trip 2", "lake trip, the 2nd"), "Lake trip 2")
  expect not says("1985 reunion", "Reunion 1985")
}

test "a word may come twice" {
  expect says("Ruth at Ruth's wedding", "Ruth's wedding")
  expect says("trip to Bora Bora", "Bora Bora trip") and not says("Bora trip", "Bora Bora trip")
}

test "many links don't make for a search of every order" {
  line = "a of ".repeat(20) + "b"
  expect says("b " + "a to ".repeat(48), line)
  expect not says("a to ".repeat(48) + "c b", line)
}

test "a title only mentions the same title, however it's written, and whatever other s there is" {
  titles: List<Str> = ["Mr", "Mrs", "Ms", "Miss", "Master", "Messrs", "Dr"]
  (named, listed) = (each(titles), each(titles))
  for title in [
    "{named} ",
    "{named}. ",
    "{named}",
    "{named.upper_ascii()}_",
    "{named.lower_ascii()}-",
  ] {
    for rest in ["Smith's funeral", "Smiths funeral", "Smith funerals"] {
      expect says("{title}{rest}", "{listed} Smith's funeral") == (named == listed)
      expect says("the funeral of {listed} Smith", "{title}{rest}") == (named == listed)
    }
  }
}
