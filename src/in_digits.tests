import time
import ./sample_names { reading }
import ./samples { today }

test "digits keep every reading that's a real date" {
  expect reading("03-04-2005") == "4 March 2005 or 3 April 2005"
  expect reading("03042005") == "4 March 2005 or 3 April 2005"
  expect reading("3.4.98") == "4 March 1998 or 3 April 1998"
  expect reading("03-04-05") == "5 April 2003 or 4 March 2005 or 3 April 2005"
  expect reading("25/12/1998") == "25 December 1998"
  expect reading("12_25_1998") == "25 December 1998"
  expect reading("05-05-2005") == "5 May 2005"
  expect reading("2005-03-04") == "4 March 2005"
  expect reading("1998-06") == "June 1998"
  expect reading("06-1998") == "June 1998"
}

test "day first or month first, the real day is always a reading" {
  for date in time.Date { year: 2004, month: 1, day: 1 }.through(time.Date {
    year: 2004,
    month: 12,
    day: 31,
  }) {
    (day, month) = (date.day.zero_pad(2), date.month.zero_pad(2))
    for text in [
      "{day}-{month}-2004",
      "{month}-{day}-2004",
      "{day}{month}2004",
      "{date.month}.{date.day}.2004",
    ] {
      readings = read_whole(text, today.year) else panic("not read")
      expect readings.has(dates.only(date.day_number()))
      expect readings.size == if date.day <= 12 and date.day != date.month { 2 } else { 1 }
    }
  }
}
