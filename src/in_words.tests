import ./sample_names { dates_in, reading }

test "months in words" {
  expect reading(
    each("14 June 1998", "June 14, 1998", "14th of jun 1998", "1998-Jun-14", "14JUN1998")
  ) == "14 June 1998"
  expect reading(each("Sept 1998", "1998 September")) == "September 1998"
  expect reading("1998") == "1998"
}

test "somebody's name isn't a month, on either side of a date" {
  person = "{each("Jan", "April", "May", "June", "August")}{each("'s", "’s")}"
  date = each("1998", "March 1998")
  expect dates_in(each("{date} {person} party", "{date} - {person}", "{person} {date}")) == date
}
