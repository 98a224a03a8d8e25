// The words that loosen a date, as in "c. 1920" or "1980 or earlier", and what they do to it.
import time
import ./dates { Grain, Span, allows }
import ./tokens { Token, is_word_at }

pub type Way = about | before | after

table leading_way(word: Str) -> Way? {
  "about" or "around" or "circa" or "c" or "ca" or "abt" or "approx" => :about
  "before" or "pre"            => :before
  "after" or "post" or "since" => :after
  else                         => none
}

// All but "ish" and "onwards" follow an "or".
table trailing_way(word: Str) -> Way? {
  "ish" or "so"        => :about
  "earlier"            => :before
  "onwards" or "later" => :after
  else                 => none
}

pub fn is_leading(words: [Token], at: Int) -> Bool {
  words.get(at) is some(word) and not word.is_number and leading_way(word.text) is not none
}

// Steps over any words here that loosen the date after them.
pub fn after_leading(words: [Token], at: Int) -> Int {
  claim is_leading(words, at) or result == at

  var start = at
  while is_leading(words, start) { start += 1 }
  start
}

// Steps back over any words that loosen the date that starts here.
pub fn before_leading(words: [Token], start: Int) -> Int {
  var at = start
  while is_leading(words, at - 1) { at -= 1 }
  at
}

// Steps over any words here that loosen the date before them.
pub fn after_trailing(words: [Token], at: Int) -> Int {
  claim trailing_size(words, at) is not none or result == at

  var end = at
  while trailing_size(words, end) is some(size) { end += size }
  end
}

fn trailing_size(words: [Token], at: Int) -> Int? {
  if is_word_at(words, at, ["ish", "onwards"]) { return 1 }
  if not is_word_at(words, at, ["or"]) { return none }
  if trailing_way((try words.get(at + 1)).text) is none { none } else { 2 }
}

// Returns the gap before a word, less the ~ that means "about" there.
pub fn plain_gap(word: Token) -> Str { word.gap.trim_end().strip_suffix("~") else word.gap }

pub fn has_tilde(word: Token) -> Bool { word.gap.trim_end().ends_with("~") }

// Returns the ways in which the tokens of one date loosen it, in order.
pub fn ways_in(date: [Token]) -> List<Way> {
  claim if every word in date { word.is_number and not has_tilde(word) } { result.is_empty() }

  var ways = List<Way>()
  for word in date {
    if has_tilde(word) { ways.push(:about) }
    if word.is_number { continue }

    // "Juneish" and the "sish" of "1970sish" are each one token.
    if word.text.ends_with("ish") { ways.push(:about) }
    if (leading_way(word.text) else trailing_way(word.text)) is some(way) { ways.push(way) }
  }

  ways
}

// "Before" and "after" keep the date itself, since "before 14 June" may mean that morning.
pub fn loosen(readings: [Span], grain: Grain, ways: [Way]) -> List<Span> {
  // Loosening a date never takes a day away from it.
  claim every day: Int {
    if allows(readings, day) { allows(result, day) }
  }

  rough = readings.map(span => if ways.has(:about) { widened(span, grain) } else { span })
  if ways.all(way => way is :about) { return rough }
  whole = dates.hull(rough)
  [
    Span {
      first: if ways.has(:before) { dates.no_start } else { whole.first },
      last: if ways.has(:after) { dates.no_end } else { whole.last },
    },
  ]
}

// How many days, months or years "about" reaches to each side.
const reach = 2

fn widened(span: Span, grain: Grain) -> Span {
  claim result.first <= span.first and span.last <= result.last

  Span {
    first: unit_after(span.first, -reach, grain).first,
    last: unit_after(span.last, reach, grain).last,
  }
}

// Returns the whole day, month or year that's so many after this day's.
fn unit_after(day: dates.Day, count: Int, grain: Grain) -> Span {
  date = time.Date.from_day_number(day)
  months = Int(date.month) - 1 + count
  span = match grain {
    :day => dates.Day.of(day + count).map(dates.only)
    :month => dates.month_span(date.year + months.floor_div(12), months.floor_mod(12) + 1)
    :year => dates.years_span(date.year + count, date.year + count)
  }

  span else panic("a written date is far from the calendar's ends")
}
