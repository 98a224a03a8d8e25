// Reads a stretch from one date to another, such as "14-16 June 1998" or 1960-75. Either end may
// leave out what they share.
part of phrases

const joining_words: [Str] = ["to", "until", "through"]

// Returns where the second date of a stretch would begin, if the first ends here.
fn Reader.after_joiner(self, end: Int) -> Int? {
  @after_link(end, joining_words, ["-", " - ", "–", " – ", "..", ".-"])
}

fn Reader.stretch_or_single(self, at: Int) -> Phrase? {
  claim if @day_in_digits(at) is some(day) and @after_joiner(day.end) is none { result == day }

  from = try @single(at)
  years = @two_years(at) else return @stretch_from(from) else @with_short_finish(at, from) else from

  // 2004-05 is only taken for May if it begins a stretch that has months, as in "2004-05 to
  // 2004-08".
  start = if from.grain is :month { from } else { years }
  @with_later_years(years) else @stretch_from(start) else years
}

// Reads a year and the next where they could also be a month, as in 2009-10. They hold that month.
fn Reader.two_years(self, at: Int) -> Phrase? {
  year = try @year_at(at)
  second = try @after_joiner(at + 1)
  short = try @short_year_at(second)
  if short is not 1..=12 or short != (year + 1) % 100 { return none }
  if [at, second].any(start => @day_in_digits(start) is not none) { return none }
  one_reading(try dates.years_span(year, year + 1), :year, second + 1)
}

// Reads the rest of "2009-10 to 2010" or "2009-10 to 2012-13".
fn Reader.with_later_years(self, from: Phrase) -> Phrase? {
  at = try @after_joiner(from.end)
  to = try (@two_years(at) else @shortened_stretch(at) else @single(at))
  if to.grain is not :year or to.readings[0].first <= from.readings[0].first { return none }
  one_reading(dates.hull(from.readings + to.readings), :year, to.end)
}

fn Reader.stretch_from(self, from: Phrase) -> Phrase? {
  claim if @after_joiner(from.end) is none
      and every span in from.readings { span.first == span.last } {
    result is none
  }

  to = try @other_end(from)
  if spells_out(from, to) or spells_out(to, from) { return none }

  // An end that could be day first or month first is read in each way that puts the two in order.
  starts = from.readings.filter(start => to.readings.any(finish => is_before(start, finish)))
  finishes = to.readings.filter(finish => from.readings.any(start => is_before(start, finish)))

  // "1998 - 14 June 1998" gives one date twice, and isn't a stretch.
  if starts.is_empty() { return none }
  whole = Span { first: dates.hull(starts).first, last: dates.hull(finishes).last }
  one_reading(whole, from.grain.finer(to.grain), to.end)
}

// Reads the end of a stretch, which may leave out what it shares with the start.
fn Reader.other_end(self, from: Phrase) -> Phrase? {
  joined = @after_joiner(from.end)
  if from.grain is :year and joined is some(at) and @two_years(at) is some(years) { return years }
  if joined is some(at) and @single(at) is some(whole) { return whole }
  [start] = from.readings else return none
  if start.first == start.last { return @last_day(start, try joined) }
  at = try (joined else @after_and(from.end))
  if start.day_count() <= 31 { @last_month(start, at) } else { @last_decade(start, at) }
}

// A number after a dash may be a count, so it only ends a stretch after a word such as "to".
fn Reader.number_after_word(self, at: Int) -> Int? {
  before = loosening.before_leading(@tokens, at) - 1
  if is_word_at(@tokens, before, joining_words) { number_at(@tokens, at, 1, 2) } else { none }
}

// Reads the end of "14 July 1998 - 2 August" or "1998-07-14 to 21".
fn Reader.last_day(self, start: Span, at: Int) -> Phrase? {
  parts = @parts_at(at)
  if parts.month is not none and parts.day is not none { return parts.next_from(start) }
  number = try @number_after_word(at)
  if @number_pair(at) is not none { return none }  // `with_short_finish` reads that.
  first = time.Date.from_day_number(start.first)
  month: Int = if number < first.day { first.month % 12 + 1 } else { first.month }
  Parts { ..parts, month }.next_from(start)
}

// Reads the end of "1998 June-August", "1998-06 to 08" or "June 1998 and July 1999".
fn Reader.last_month(self, start: Span, at: Int) -> Phrase? {
  parts = @parts_at(at)
  if parts.month is not none {
    return if parts.year is none { parts.next_from(start) } else { @in_words(at) }
  }

  Parts { month: try @number_after_word(at), end: at + 1 }.next_from(start)
}

// Reads the end of "1970s-80s".
fn Reader.last_decade(self, start: Span, at: Int) -> Phrase? {
  short = try number_at(@tokens, at, 2, 2)
  if short % 10 != 0 or not is_word_at(@tokens, at + 1, decade_endings) { return none }
  year = next_year_ending(short, dates.year_of(start.first))
  if @is_year(year) {
    one_reading(try dates.years_span(year, year + 9), :year, at + 2)
  } else {
    none
  }
}

// Returns the first year from this one on that ends in those two digits.
fn next_year_ending(short: Int, year: Int) -> Int { year + (short - year).floor_mod(100) }

// Puts a day or a month in the year of a stretch's start, or in the next if it would come too
// early.
fn Parts.next_from(self, start: Span) -> Phrase? {
  year = dates.year_of(start.first)
  if Parts { ..self, year }.span() is some(span) and span.last >= start.first {
    return one_reading(span, @grain(), @end)
  }

  one_reading(try Parts { ..self, year: year + 1 }.span(), @grain(), @end)
}

// "3 April 2005" spells out 03-04-2005.
fn spells_out(plain: Phrase, other: Phrase) -> Bool {
  plain.readings is [reading] and other.readings.has(reading)
}

// "14 and 15 June 1998" covers both days, and "July August 1998" both months.
fn Reader.after_and(self, end: Int) -> Int? {
  if @after_link(end, ["and"], ["&", " & "]) is some(second) { return second }
  next = loosening.after_leading(@tokens, loosening.after_trailing(@tokens, end))
  if @month_at(end - 1) is not none and @month_at(next) is not none { next } else { none }
}

// Reads 14-21.07.1998. If the date can have its month first, as in 02-04.06.1998, that reading is
// kept as it is, since the first number may be a count.
fn Reader.days_in_digits(self, at: Int) -> Phrase? {
  claim if either_way(@tokens, at, @this_year) is not none { result is none }

  if @day_in_digits(at) is not none { return none }
  first = try number_at(@tokens, at, 1, 2)
  second = try @after_joiner(at + 1)
  last = try number_at(@tokens, second, 1, 2)
  to = try @day_in_digits(second)

  // In 14-21-07-1998 and "14 - 21.07.1998", the first number counts pictures.
  is_count =
    @number_after_word(second) is none and @follows_gap(second, [" - ", @tokens[second + 1].gap])
  if is_count or not 1 <= first < last { return none }
  readings = to.readings.map(span => {
    date = time.Date.from_day_number(span.last)
    if date.day == last { Span { ..span, first: date.with_day(first).day_number() } } else { span }
  })

  Phrase { ..to, readings }
}

// Reads a stretch whose ends share a part, such as 1998-99, "14-16 June 1998" or "June 28 to July
// 2, 1998".
fn Reader.shortened_stretch(self, at: Int) -> Phrase? {
  claim if either_way(@tokens, at, @this_year) is not none { result is none }

  from = @parts_at(at)
  if from.year is some(year) {
    return if from.month is none { @years_from(year, try @after_joiner(from.end)) } else { none }
  }

  second = try (@after_joiner(from.end) else @after_and(from.end))
  to = @parts_at(second)
  year = try to.year
  if from.end == at or (from.month is none and to.day is none) { return none }
  if to.month is none and to.day is none { return none }
  finish = try Parts { ..to, month: to.month else from.month }.span()
  var start = try Parts { ..from, month: from.month else to.month, year }.span()
  if start.first > finish.last and from.month is not none {
    start = try Parts { ..from, year: year - 1 }.span()
  }

  one_reading(try dates.between(start.first, finish.last), from.grain().finer(to.grain()), to.end)
}

// Returns the two digits that may end a stretch of years here.
fn Reader.short_year_at(self, at: Int) -> Int? {
  // In "2005 to 13 December 2007", the 13 isn't a year, as it is in "2012-13 March 2013".
  if not @follows_gap(at, ["-", "–"]) and @single(at) is not none { return none }
  number_at(@tokens, at, 2, 2)
}

// Reads the end of 1998-99 or 1960-75, and returns the whole stretch.
fn Reader.years_from(self, year: Int, at: Int) -> Phrase? {
  short = try @short_year_at(at)
  last = next_year_ending(short, year)
  if short is 1..=12 or last == year { return none }

  // A long stretch has to be plainer, since 1998-13 and "2005 - 25 years" end in counts.
  is_plain = last / 100 == year / 100 and @is_year(last) and not @follows_gap(at, [" - "])
  if last - year > 9 and not is_plain { return none }
  one_reading(try dates.years_span(year, last), :year, at + 1)
}
