// Finds the dates and the running number in the name of a picture or a folder.
import ./copying
import ./dates { Grain, Span }
import ./loosening
import ./phrases { Phrase }
import ./tokens { Token, is_gap_before, is_word_at, number_at }

// A date in a name, as it's written there.
pub data Mention {
  text: Text,
  readings: List<Span>,
  grain: Grain,
  is_about_copying: Bool,  // as in "Backup 2015", which says nothing of when a picture was taken
}

// A picture's place in a series. "Fair IMG_0012" is 12 in "img", and has the label "fair".
pub data Counter { series: Text, number: Int, label: Text = "" }

pub data Name {
  mentions: List<Mention> = [],
  counter: Counter? = none,
  ends_in_time: Bool = false,  // one that looks like a year, and like a year may be a count
}

pub fn Name.exact_day(self) -> dates.Day? {
  mention = try @mentions.first()
  whole = dates.hull(mention.readings)
  if whole.day_count() == 1 and not mention.is_about_copying { whole.first } else { none }
}

// The number after one of these counts pictures, even if it's 1998.
const camera_words: [Str] = [
  "cimg", "dcp", "dsc", "dscf", "dscn", "gopr", "hpim", "imag", "img", "imgp", "pict", "scan",
]

// These may be a name or initials, as in "Sam 1998", so they only count as in SAM_1998 or WA1998.
const shared_camera_words: [Str] = ["dji", "dsf", "mg", "pic", "sam", "wa"]

pub fn read(name: Str, this_year: Int, is_folder: Bool = false) -> Name {
  words = tokens.split(name)
  var found = Name {}
  has_hash = is_made_by_machine(name)
  reader = phrases.Reader { tokens: words, this_year }
  has_prefix = not is_folder and has_camera_prefix(name, reader)
  var at = 0, undated = List<Int>()
  while at < words.size {
    phrase = date_at(reader, at, has_hash, has_prefix) else {
      undated.push(at)
      at += 1
      continue
    }

    if reader.is_time_of_day(at) {
      found.ends_in_time = words[at].end == name.size
      at += 1
      continue
    }

    date = words[at..phrase.end]
    if not has_hash or is_deliberate(name, date, phrase.grain) {
      found.mentions.push(Mention {
        text: name[start_of(date)..words[phrase.end - 1].end],
        readings: phrase.readings,
        grain: phrase.grain,
        is_about_copying: copying.is_date_of_copy(reader, at, phrase),
      })
    }

    at = phrase.end
  }

  if not has_hash { found.counter = counter_among(words, undated, has_prefix) }
  found
}

// `undated` has the positions of the tokens that aren't part of a date.
fn counter_among(words: [Token], undated: [Int], has_prefix: Bool) -> Counter? {
  numbers = undated.filter(at => number_at(words, at, 1, 9) is not none)
  if numbers.first_where(at => follows_camera_word(words, at, has_prefix)) is some(at) {
    // WhatsApp counts afresh each day, so the date in IMG-20150312-WA0001 is part of its series.
    if words[at - 1].text == "wa" { return counter_at(words, at) }
    counter = try counter_at(words[at - 1..], 1)
    return Counter { ..counter, label: joined(words[..at - 1]) }
  }

  // A number among words, as in "Ann 5 years", only counts pictures if it's padded with zeros.
  at = try (numbers.first_where(at => words[at].text.starts_with("0")) else numbers.last())
  is_last = at == words.size - 1
  is_counter = is_last or words[at].text.starts_with("0") or (at == 0 and words[0].text.size >= 3)
  if is_counter { counter_at(words, at) } else { none }
}

fn counter_at(words: [Token], at: Int) -> Counter? {
  Counter { series: joined(words[..at]), number: try number_at(words, at, 1, 9) }
}

fn joined(words: [Token]) -> Text { words.map(word => word.text).join(" ") }

// If a name ends in a time, a year or a month that's all digits, reads it again with its last
// number as a count. `usual` is what `read` made of it.
pub fn read_as_counted(name: Str, usual: Name, this_year: Int) -> Name? {
  if usual.counter is not none { return none }
  ends_in_short_date = usual.mentions.last() is some(mention)
    and name.ends_with(mention.text)
    and may_end_in_count(mention)
  if not ends_in_short_date and not usual.ends_in_time { return none }
  words = tokens.split(name)
  counter = try counter_at(words, words.size - 1)
  Name { mentions: read(name[..words[words.size - 1].start], this_year).mentions, counter }
}

// That's a date no longer than 1998-06, or one like "2009 - 10", after any loosening words.
fn may_end_in_count(mention: Mention) -> Bool {
  if mention.grain is :day and mention.readings.size == 1 { return false }
  words = tokens.split(mention.text)
  date = words[loosening.after_leading(words, 0)..]
  mention.text.size - date[0].start <= 7
    or (date.size == 2 and number_at(date, 1, 2, 2) is some(1..=12))
}

// Returns where a date's text begins in its name. That includes a ~.
fn start_of(date: [Token]) -> Int {
  date[0].start - date[0].gap.size + loosening.plain_gap(date[0]).size
}

fn date_at(reader: phrases.Reader, at: Int, has_hash: Bool, has_prefix: Bool) -> Phrase? {
  // The c that ends a hash doesn't mean "about".
  start = loosening.after_leading(reader.tokens, at)
  if has_hash and 0 < at < start and is_gap_before(reader.tokens, at, [""]) { return none }

  if follows_camera_word(reader.tokens, start, has_prefix) and not is_day_of_scan(reader, start) {
    day = try reader.day_in_digits(start)
    if day_after_count(reader, start) is some(other) {
      readings = Set.of(day.readings + other.readings).keys().sorted_by(span => span.first)
      return reader.loosened(at, Phrase { ..other, readings })
    }
  }

  if tokens.is_measure(reader.tokens, start) { return none }
  reader.read_at(at)
}

// The 14 of "Scan 14 June 2009" is a day, though that of "scan14 June 1974" is a count.
fn is_day_of_scan(reader: phrases.Reader, at: Int) -> Bool {
  is_word_at(reader.tokens, at - 1, ["scan"])
    and loosening.plain_gap(reader.tokens[at]) == " "
    and reader.is_day_in_words(at)
}

// IMG_1999_03_04_2005 may be a day and a time, or a count and a day. This reads it the second way.
fn day_after_count(reader: phrases.Reader, at: Int) -> Phrase? {
  words = reader.tokens
  has_two_years = [at, at + 3].all(place => number_at(words, place, 4, 4) is not none)
    and words[at + 3].gap == words[at + 2].gap
  if has_two_years { reader.day_in_digits(at + 1) } else { none }
}

// Says whether the name begins as DSCI1950 and CRW_1950 do. Its first word is then a camera's.
fn has_camera_prefix(name: Str, reader: phrases.Reader) -> Bool {
  name.bytes is ['A'..='Z', 'A'..='Z', 'A'..='Z', 'A'..='Z' | '_', '0'..='9', ..]
    and reader.month_at(0) is none
}

// Some cameras use a folder's number for a word, as in 100_1998. A phone names an edit IMG_E1998.
fn follows_camera_word(words: [Token], at: Int, has_prefix: Bool) -> Bool {
  if number_at(words, at, 1, 17) is none { return false }
  if is_word_at(words, at - 1, camera_words) or (has_prefix and at == 1) { return true }
  if number_at(words, at, 4, 4) is none or not is_gap_before(words, at, ["", "_"]) { return false }
  is_word_at(words, at - 1, shared_camera_words)
    or (is_word_at(words, at - 2, ["img"]) and is_word_at(words, at - 1, ["e"]))
    or (at == 1 and number_at(words, 0, 3, 3) is some(folder) and folder >= 100)
}

// Websites name their files with long numbers and hashes, where a date may be an accident.
fn is_made_by_machine(name: Str) -> Bool {
  name.bytes.split_where(c => not c.is_digit() and not c.is_letter()).any(chunk => {
    if chunk.all(c => c.is_digit()) { return chunk.size >= 15 and chunk.size != 17 }
    chunk.chunks_by(c => c.is_digit()).size >= 4 and chunk.all(c => c.to_digit(16) is not none)
  })
}

// A date is no part of a hash if it has a day in three parts, or stands between spaces.
fn is_deliberate(name: Str, date: [Token], grain: Grain) -> Bool {
  (start, end) = (start_of(date), date[date.size - 1].end)
  (date.size >= 3 and grain is :day) or [start - 1, end].all(at => name.get(at) is none | some(' '))
}
