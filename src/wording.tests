import ./samples { day, on, span, year }

expect span_text(on("1998-01-01")) == "1 January 1998"
expect span_text(span("2004-02-01", "2004-02-29")) == "February 2004"
expect span_text(span("1970-01-01", "1979-12-31")) == "1970 to 1979"
expect span_text(span("1998-01-01", "1998-06-14")) == "January 1998 to 14 June 1998"
expect span_text(span("1998-06-01", "1998-06-14")) == "1 June 1998 to 14 June 1998"
expect span_text(span("1998-06-14", "2001-12-31")) == "14 June 1998 to 2001"
expect span_text(Span { first: dates.no_start, last: day("2015-12-31") }) == "2015 or earlier"
expect span_text(Span { first: day("1998-06-01"), last: dates.no_end }) == "June 1998 or later"
expect readings_text([on("2004-03-04"), on("2004-04-03")]) == "4 March 2004 or 3 April 2004"

test "a whole year is shown as the year alone" {
  for number in dates.first_year..=9998 { expect span_text(year(number)) == "{number}" }
}
