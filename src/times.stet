// Tells a time of four digits from a year, as in "2009-06-14 1945".
part of phrases

// Says whether what looks like a year here is the time of the day before it.
pub fn Reader.is_time_of_day(self, at: Int) -> Bool {
  number = @year_at(at) else return false
  number / 100 < 24
    and number % 100 < 60
    and is_gap_before(@tokens, at, [" ", "-", "–", "_"])
    and @follows_day_in_digits(at)
    and not @begins_stretch_or_day(at)
}

fn Reader.follows_day_in_digits(self, at: Int) -> Bool {
  start = if number_at(@tokens, at - 1, 6, 8) is none { at - 3 } else { at - 1 }
  found = @six_digit_orders(start) else @orders_at(start)
  found is some((orders, end))
    and end >= at
    and not @real_days(orders).is_empty()
    and not @is_earlier_time(start, at)
}

// Reads 061409, which is too like a count to date a picture.
fn Reader.six_digit_orders(self, at: Int) -> (Orders, Int)? {
  digits = try number_at(@tokens, at, 6, 6)
  (first, middle, last) = (digits / 10_000, digits / 100 % 100, digits % 100)
  year_first = Order { year: @full_year(first), month: middle, day: last }
  (both_orders(first, middle, @full_year(last)) + [year_first], at + 1)
}

// The 10.11.12 of "2009-06-14 10.11.12" looks like a day, but is the time of the one before it.
fn Reader.is_earlier_time(self, start: Int, end: Int) -> Bool {
  @year_at(end - 1) is none and any earlier in 0..start { @single(earlier)?.end == end }
}

fn Reader.begins_stretch_or_day(self, at: Int) -> Bool {
  date = @single(at) else return false
  date.grain is :day or @decade(at) is not none or @series_or_one(at) != date
}
