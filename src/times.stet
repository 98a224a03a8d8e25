// Recognizes a time of day, so that it isn't read as a date. The 10.11.12 of "2009-06-14 10.11.12"
// isn't a second day, and the 1945 of "2009-06-14 1945" isn't a year.
part of phrases

// Steps over a time of day that follows this day's digits, so that it isn't read as another date.
fn Reader.after_time(self, end: Int, day: Span) -> Int {
  if @is_second_date(end, day) { return end }
  if @after_clock_time(end) is some(next) { return next }
  at = @time_start(end)
  if number_at(@tokens, at, 6, 9) is not none and @days_at(at).is_empty() { return at + 1 }

  // In 20040304_1945, the last number is a time or a count, but not a year.
  if number_at(@tokens, at, 4, 4) is not none and is_gap_before(@tokens, at, ["", "_"]) {
    at + 1
  } else {
    end
  }
}

// In 13.06.55-20.06.55, what could be a time is a later day that's written just like the first.
// After a comma, only its day may differ.
fn Reader.is_second_date(self, at: Int, first: Span) -> Bool {
  is_joined = @after_joiner(at) == at
    or (@after_comma(at) == at
      and [0, 1, 2].count(part => {
        number_at(@tokens, at + part, 1, 2) != number_at(@tokens, at + part - 3, 1, 2)
      }) == 1)

  if not is_joined or not @days_at(at).any(day => is_before(first, day)) { return false }
  gap = @tokens[at - 1].gap
  [1, 2, 3].all(back => number_at(@tokens, at - back, 1, 2) is not none)
    and is_gap_before(@tokens, at + 1, [gap])
    and @tokens[at].gap != gap
}

fn Reader.time_start(self, end: Int) -> Int {
  if is_word_at(@tokens, end, ["at", "t"]) { end + 1 } else { end }
}

// Returns the end of a time such as 10.11.12, if one follows the date that ends here.
fn Reader.after_clock_time(self, end: Int) -> Int? {
  at = @time_start(end)
  is_time = number_at(@tokens, at, 1, 2) is some(hour)
    and hour < 24
    and [1, 2].all(part => number_at(@tokens, at + part, 2, 2) is some(value) and value < 60)
    and not is_gap_before(@tokens, at + 1, ["/"])
    and @after_comma(at + 1) is none
  if is_time { at + 3 } else { none }
}

// Says whether the number here may be an hour, as the 18 of 18:30 or 18-30-00 is.
fn Reader.may_be_hour(self, at: Int) -> Bool {
  is_time = @after_clock_time(at) is not none
    or (is_gap_before(@tokens, at + 1, [":", "."]) and number_at(@tokens, at + 1, 2, 2) is not none)
  is_time and @tokens[at].is_number
}

// Says whether what looks like a year here is the time of the day before it.
pub fn Reader.is_time_of_day(self, at: Int) -> Bool {
  number = @year_at(at) else return false
  number / 100 < 24
    and number % 100 < 60
    and is_gap_before(@tokens, at, [" ", "-", "–", "_"])
    and @follows_day_in_digits(at)
    and not @begins_stretch_or_day(at)
}

fn Reader.follows_day_in_digits(self, at: Int) -> Bool {
  start = if number_at(@tokens, at - 1, 6, 8) is none { at - 3 } else { at - 1 }
  found = @six_digit_orders(start) else @orders_at(start)
  found is some((orders, end))
    and end >= at
    and not @real_days(orders).is_empty()
    and not @is_earlier_time(start, at)
}

// Reads 061409, which is too like a count to date a picture.
fn Reader.six_digit_orders(self, at: Int) -> (Orders, Int)? {
  digits = try number_at(@tokens, at, 6, 6)
  (first, middle, last) = (digits / 10_000, digits / 100 % 100, digits % 100)
  year_first = Order { year: @full_year(first), month: middle, day: last }
  (both_orders(first, middle, @full_year(last)) + [year_first], at + 1)
}

// The 10.11.12 of "2009-06-14 10.11.12" looks like a day, but is the time of the one before it.
fn Reader.is_earlier_time(self, start: Int, end: Int) -> Bool {
  @year_at(end - 1) is none and any earlier in 0..start { @single(earlier)?.end == end }
}

fn Reader.begins_stretch_or_day(self, at: Int) -> Bool {
  date = @single(at) else return false
  date.grain is :day or @decade(at) is not none or @series_or_one(at) != date
}
