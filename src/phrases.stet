// Reads dates as people and cameras write them, such as 03-04-2005, "14 June 1998" or "1970s".
//
// This file puts a date together with the words that loosen it. Each part reads one kind of date.
part in_digits, in_words, series, short_ends, stretches, times

import time
import ./dates { Grain, Span, allows }
import ./loosening
import ./tokens { Token, is_gap_before, is_word_at, number_at }
import ./wording

// A date's readings, earliest first, and the position of the token that follows it.
pub data Phrase { readings: List<Span>, grain: Grain, end: Int }

// Reads dates in a list of tokens. No year after `this_year` is accepted.
pub data Reader {
  tokens: [Token],
  this_year: Int,
  member_at: Int? = none,  // where a series such as "May and June" may go on
}

// Reads a text that's a date and nothing else.
pub fn read_whole(text: Str, this_year: Int) -> List<Span>? {
  // A date that could be day first or month first is read both ways. Only a ~ widens those.
  claim if tokens.split(text) returns parts {
    if either_way(parts, 0, this_year) is some(date)
        and date.end == parts.size
        and not loosening.has_tilde(parts[0]) {
      result is some(readings) and date.is_in(readings)
    }
  }

  words = tokens.split(text)
  prove if either_way(words, 0, this_year) is some(date) and date.end == words.size {
    every word in words { word.is_number }
  }

  prove if either_way(words, 0, this_year) is some(date) and date.end == words.size {
    every at in 1..words.size { not loosening.has_tilde(words[at]) }
  }

  phrase = try Reader { tokens: words, this_year }.read_at(0)
  if phrase.end == words.size { phrase.readings } else { none }
}

// The two days that some digits may stand for, and the position of the token that follows them.
data EitherWay { day_first: Span, month_first: Span, end: Int }

spec fn EitherWay.is_in(self, readings: [Span]) -> Bool {
  readings.has(@day_first) and readings.has(@month_first)
}

spec fn EitherWay.is_within(self, readings: [Span]) -> Bool {
  allows(readings, @day_first.first) and allows(readings, @month_first.first)
}

// Recognizes 03-04-2005, 3/4/05, 03042005 and the like. Only claims use this.
fn either_way(words: [Token], at: Int, this_year: Int) -> EitherWay? {
  if number_at(words, at, 8, 8) is some(digits) {
    return both_days(digits / 1_000_000, digits / 10_000 % 100, digits % 10_000, this_year, at + 1)
  }

  if not 0 <= at < words.size - 2 { return none }
  gap = words[at + 1].gap
  if gap is not "-" | "." | "_" | "/" | " " or words[at + 2].gap != gap { return none }
  (first, second) = (try number_at(words, at, 1, 2), try number_at(words, at + 1, 1, 2))
  if number_at(words, at + 2, 4, 4) is some(year) {
    return both_days(first, second, year, this_year, at + 3)
  }

  short = try number_at(words, at + 2, 2, 2)
  if gap == " " or not 0 <= short < 100 or not 1826 <= this_year <= 9999 { return none }
  year = this_year / 100 * 100 + short
  both_days(first, second, if year > this_year { year - 100 } else { year }, this_year, at + 3)
}

fn both_days(first: Int, second: Int, year: Int, this_year: Int, end: Int) -> EitherWay? {
  if not 1826 <= year <= this_year { return none }
  EitherWay {
    day_first: try dates.day_span(year, second, first),
    month_first: try dates.day_span(year, first, second),
    end,
  }
}

// Reads the longest date, or stretch of dates, that begins at this token.
pub fn Reader.read_at(self, at: Int) -> Phrase? {
  // Among other words too, it keeps both readings, unless a stretch of dates may begin with it.
  claim if either_way(@tokens, at, @this_year) is some(date) {
    @day_in_digits(at) is some(day)
      and date.is_in(day.readings)
      and (@after_joiner(day.end) is not none
        or (result is some(phrase) and date.is_within(phrase.readings)))
  }

  // It gives no other days, unless it's loosened or a series may begin with it.
  claim if either_way(@tokens, at, @this_year) is not none and @day_in_digits(at) is some(day) {
    @may_go_on(day.end) or not @ways_around(at, day.end).is_empty() or result == day
  }

  @loosened(at, try @series_or_one(loosening.after_leading(@tokens, at)))
}

fn Reader.date_or_stretch(self, at: Int) -> Phrase? {
  claim if either_way(@tokens, at, @this_year) is not none and @day_in_digits(at) is some(day) {
    @after_joiner(day.end) is not none or result == day
  }

  @shortened_stretch(at)
    else @days_in_digits(at)
    else @stretch_or_single(at)
    else @with_short_start(at)
}

fn Reader.single(self, at: Int) -> Phrase? {
  @day_in_digits(at) else @month_in_digits(at) else @decade(at) else @in_words(at)
}

fn one_reading(span: Span, grain: Grain, end: Int) -> Phrase {
  Phrase { readings: [span], grain, end }
}

fn Reader.is_year(self, year: Int) -> Bool { dates.first_year <= year <= @this_year }

fn Reader.year_at(self, at: Int) -> Int? {
  year = try number_at(@tokens, at, 4, 4)
  if @is_year(year) { year } else { none }
}

// Applies the loosening words in and around a phrase. It starts at `at`, with any that lead it.
pub fn Reader.loosened(self, at: Int, take phrase: Phrase) -> Phrase {
  // The phrase loses no day, and doesn't change at all if there are no such words.
  claim every day: Int {
    if allows((old phrase).readings, day) { allows(result.readings, day) }
  }

  claim if @ways_around(at, (old phrase).end).is_empty() { result == old phrase }

  end = loosening.after_trailing(@tokens, phrase.end)
  var ways = @ways_around(at, phrase.end)
  if ways.is_empty() { return phrase }

  // "After 1970 and before 1980" is closed at both ends.
  start = loosening.after_leading(@tokens, at)
  if ways.filter(way => way is not :about) == [:after, :before]
      and loosening.ways_in(@tokens[start..phrase.end]).has(:before) {
    ways.retain(way => way is :about)
  }

  // In "June c. 1975", it's the year that's in doubt.
  if any place in start..phrase.end { @parts_at(place).has_loose_year } {
    years = dates.hull(phrase.readings).whole_years()
    return Phrase { readings: loosening.loosen([years], :year, ways), grain: :year, end }
  }

  Phrase { ..phrase, readings: loosening.loosen(phrase.readings, phrase.grain, ways), end }
}

fn Reader.ways_around(self, at: Int, end: Int) -> List<loosening.Way> {
  loosening.ways_in(@tokens[at..loosening.after_trailing(@tokens, end)])
}

// Steps over one of these words or gaps, and over any loosening words on either side of it.
fn Reader.after_link(self, end: Int, words: [Str], gaps: [Str]) -> Int? {
  at = loosening.after_trailing(@tokens, end)
  if is_word_at(@tokens, at, words) { return loosening.after_leading(@tokens, at + 1) }
  if @follows_gap(at, gaps) { loosening.after_leading(@tokens, at) } else { none }
}

// Says whether one of these gaps stands before the date here, and any words that loosen it.
fn Reader.follows_gap(self, start: Int, gaps: [Str]) -> Bool {
  @tokens.get(loosening.before_leading(@tokens, start)) is some(token)
    and gaps.has(loosening.plain_gap(token))
}

fn is_before(span: Span, other: Span) -> Bool {
  span.first < other.first and span.last < other.last
}
