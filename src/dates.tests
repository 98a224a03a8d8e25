import ./samples { on, span, year }

expect month_span(2004, 2) == span("2004-02-01", "2004-02-29")
expect day_span(2003, 2, 29) is none
expect years_span(1999, 1998) is none
expect hull([on("2004-04-03"), on("2004-03-04")]) == span("2004-03-04", "2004-04-03")

test "common cuts a reading, and supported keeps it whole" {
  summer = span("1998-06-01", "1998-08-31")
  expect common([year(1998), year(2001)], [summer]) == [summer]
  expect supported([year(1998), year(2001)], [summer]) == [year(1998)]
  expect common([year(1997)], [summer]).is_empty()
}
