// Finds the dates and the running number in the name of a picture or a folder.
import ./copying
import ./dates { Grain, Span }
import ./loosening
import ./phrases { Phrase }
import ./tokens { Token, is_gap_before, is_word_at, number_at }

// A date in a name, as it's written there.
pub data Mention {
  text: Text,
  readings: List<Span>,
  grain: Grain,
  is_about_copying: Bool,  // as in "Backup 2015", which says nothing of when a picture was taken
}

// A picture's place in a series. "Fair IMG_0012" is 12 in "img", and has the lead-in "fair".
pub data Counter { series: Text, number: Int, lead_in: Text = "" }

pub data Name {
  mentions: List<Mention> = [],
  counter: Counter? = none,
  doubtful_end: EndNumber? = none,
}

// What a name's last number was taken for, where it could be a count instead. Only the names beside
// it can tell, so `numbering.read_together` decides, and asks `read_as_counted` for the other way.
pub type EndNumber = time | year | month_or_day

pub fn Name.exact_day(self) -> dates.Day? {
  mention = try @mentions.first()
  whole = dates.hull(mention.readings)
  if whole.day_count() == 1 and not mention.is_about_copying { whole.first } else { none }
}

// A name that's being read, and what its shape says about the numbers in it.
data NameReader {
  name: Str,
  words: [Token],
  phrase_reader: phrases.Reader,
  has_hash: Bool,           // It may have a date by accident, and has no count.
  has_camera_prefix: Bool,  // Its first word is a camera's, as in DSCI1950 and CRW_1950.
}

pub fn read(name: Str, this_year: Int, is_folder: Bool = false) -> Name {
  words = tokens.split(name)
  phrase_reader = phrases.Reader { tokens: words, this_year }
  has_camera_prefix = not is_folder
    and name.bytes is ['A'..='Z', 'A'..='Z', 'A'..='Z', 'A'..='Z' | '_', '0'..='9', ..]
    and phrase_reader.month_at(0) is none
  has_hash = is_made_by_machine(name)
  NameReader { name, words, phrase_reader, has_hash, has_camera_prefix }.read_all()
}

// Websites name their files with long numbers and hashes, where a date may be an accident.
fn is_made_by_machine(name: Str) -> Bool {
  name.bytes.split_where(c => not c.is_digit() and not c.is_letter()).any(chunk => {
    if chunk.all(c => c.is_digit()) { return chunk.size >= 15 and chunk.size != 17 }
    chunk.chunks_by(c => c.is_digit()).size >= 4 and chunk.all(c => c.to_digit(16) is not none)
  })
}

fn NameReader.read_all(self) -> Name {
  var found = Name {}, at = 0, undated = List<Int>(), ends_in_time = false
  while at < @words.size {
    phrase = @date_at(at) else {
      undated.push(at)
      at += 1
      continue
    }

    if @phrase_reader.is_time_of_day(at) {
      ends_in_time = @words[at].end == @name.size
      at += 1
      continue
    }

    if @mention(at, phrase) is some(mention) { found.mentions.push(mention) }
    at = phrase.end
  }

  found.counter = @counter_among(undated)
  if found.counter is none {
    found.doubtful_end = if ends_in_time { :time } else { @doubtful_date(found.mentions) }
  }

  found
}

fn NameReader.date_at(self, at: Int) -> Phrase? {
  // The c that ends a hash doesn't mean "about".
  start = loosening.after_leading(@words, at)
  if @has_hash and 0 < at < start and is_gap_before(@words, at, [""]) { return none }

  if @follows_camera_word(start) and not @is_day_of_scan(start) {
    day = try @phrase_reader.day_in_digits(start)
    if @day_after_count(start) is some(other) {
      readings = Set.of(day.readings + other.readings).keys().sorted_by(span => span.first)
      return @phrase_reader.loosened(at, Phrase { ..other, readings })
    }
  }

  if tokens.is_measure(@words, start) { return none }
  @phrase_reader.read_at(at)
}

// The 14 of "Scan 14 June 2009" is a day, though that of "scan14 June 1974" is a count.
fn NameReader.is_day_of_scan(self, at: Int) -> Bool {
  is_word_at(@words, at - 1, ["scan"])
    and loosening.plain_gap(@words[at]) == " "
    and @phrase_reader.is_day_in_words(at)
}

// IMG_1999_03_04_2005 may be a day and a time, or a count and a day. This reads it the second way.
fn NameReader.day_after_count(self, at: Int) -> Phrase? {
  has_two_years = [at, at + 3].all(place => number_at(@words, place, 4, 4) is not none)
    and @words[at + 3].gap == @words[at + 2].gap
  if has_two_years { @phrase_reader.day_in_digits(at + 1) } else { none }
}

// Returns none for a date that may be part of a hash. It isn't if it has a day in three parts, or
// stands between spaces.
fn NameReader.mention(self, at: Int, date: Phrase) -> Mention? {
  (start, end) = (start_of(@words[at]), @words[date.end - 1].end)
  is_deliberate = not @has_hash
    or (date.end - at >= 3 and date.grain is :day)
    or [start - 1, end].all(place => @name.get(place) is none | some(' '))
  if not is_deliberate { return none }
  Mention {
    text: @name[start..end],
    readings: date.readings,
    grain: date.grain,
    is_about_copying: copying.is_date_of_copy(@phrase_reader, at, date),
  }
}

// Returns where a date's text begins in its name. That includes a ~.
fn start_of(first: Token) -> Int {
  first.start - first.gap.size + loosening.plain_gap(first).size
}

// The number after one of these counts pictures, even if it's 1998.
const camera_words: [Str] = [
  "cimg", "dcp", "dsc", "dscf", "dscn", "gopr", "hpim", "imag", "img", "imgp", "pict", "scan",
]

// These may be a name or initials, as in "Sam 1998", so they only count as in SAM_1998 or WA1998.
const shared_camera_words: [Str] = ["dji", "dsf", "mg", "pic", "sam", "wa"]

// Some cameras use a folder's number for a word, as in 100_1998. A phone names an edit IMG_E1998.
fn NameReader.follows_camera_word(self, at: Int) -> Bool {
  if number_at(@words, at, 1, 17) is none { return false }
  if is_word_at(@words, at - 1, camera_words) or (@has_camera_prefix and at == 1) { return true }
  if number_at(@words, at, 4, 4) is none or not is_gap_before(@words, at, ["", "_"]) {
    return false
  }

  is_word_at(@words, at - 1, shared_camera_words)
    or (is_word_at(@words, at - 2, ["img"]) and is_word_at(@words, at - 1, ["e"]))
    or (at == 1 and number_at(@words, 0, 3, 3) is some(folder) and folder >= 100)
}

// `undated` has the positions of the tokens that aren't part of a date.
fn NameReader.counter_among(self, undated: [Int]) -> Counter? {
  if @has_hash { return none }
  words = @words
  numbers = undated.filter(at => number_at(words, at, 1, 9) is not none)
  if numbers.first_where(at => @follows_camera_word(at)) is some(at) {
    // WhatsApp counts afresh each day, so the date in IMG-20150312-WA0001 is part of its series.
    if words[at - 1].text == "wa" { return counter_at(words, at) }
    counter = try counter_at(words[at - 1..], 1)
    return Counter { ..counter, lead_in: joined(words[..at - 1]) }
  }

  // A number among words, as in "Ann 5 years", only counts pictures if it's padded with zeros.
  at = try (numbers.first_where(at => words[at].text.starts_with("0")) else numbers.last())
  is_last = at == words.size - 1
  is_counter = is_last or words[at].text.starts_with("0") or (at == 0 and words[0].text.size >= 3)
  if is_counter { counter_at(words, at) } else { none }
}

fn counter_at(words: [Token], at: Int) -> Counter? {
  Counter { series: joined(words[..at]), number: try number_at(words, at, 1, 9) }
}

fn joined(words: [Token]) -> Text { words.map(word => word.text).join(" ") }

// Says what the name's last number is, if it ends a date that's short enough to end in a count.
// That's one no longer than 1998-06, or one like "2009 - 10", after any loosening words.
fn NameReader.doubtful_date(self, mentions: [Mention]) -> EndNumber? {
  mention = try mentions.last()
  number = try number_at(@words, @words.size - 1, 1, 9)
  if not @name.ends_with(mention.text) { return none }
  if mention.grain is :day and mention.readings.size == 1 { return none }
  words = tokens.split(mention.text)
  date = words[loosening.after_leading(words, 0)..]
  is_short = mention.text.size - date[0].start <= 7
    or (date.size == 2 and number_at(date, 1, 2, 2) is some(1..=12))
  if not is_short { return none }

  // "Holiday 2009-10" may end in a month, though it's read as two years.
  if mention.grain is :year and number is not 1..=12 { :year } else { :month_or_day }
}

// Reads a name again with its last number as a count, if that's in doubt. `usual` is what `read`
// made of it.
pub fn read_as_counted(name: Str, usual: Name, this_year: Int) -> Name? {
  if usual.doubtful_end is none { return none }
  words = tokens.split(name)
  last = words.size - 1
  Name {
    mentions: read(name[..words[last].start], this_year).mentions,
    counter: counter_at(words, last),
  }
}
