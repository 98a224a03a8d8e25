// Recognizes the family's occasions in the names of pictures and folders.
import ./captions { Word }
import ./dates { Span }
import ./phrases

pub data Occasion {
  name: Text,
  date: Text,                     // as it's written in the list
  words: List<Text>,              // its key words, by which it's told from the others
  lines: List<List<Word>>,        // those words in order, as each of its lines in the list has them
  readings: List<Span>,           // one for each time that it took place
  is_yearly: Bool,                // such as Christmas, which can give a day but never a year
  is_listed_twice: Bool = false,  // on different dates
}

// Returns none if the date can't be read. A date with no year comes around every year.
pub fn Occasion.read(name: Str, date: Str, this_year: Int) -> Occasion? {
  line = captions.words(name)
  words = key_words(line)
  if phrases.read_whole(date, this_year) is some(readings) {
    return Occasion { name, date, words, lines: [line], readings, is_yearly: false }
  }

  // One that runs from December into January is read by the year in which it ends.
  var readings = List<Span>()
  for year in dates.first_year..=this_year + 1 {
    // It may be 29 February.
    in_year = phrases.read_whole("{date} {year}", this_year + 1) else continue
    if dates.hull(in_year).day_count() >= 365 { return none }
    readings.append(in_year.filter(span => dates.year_of(span.first) <= this_year))
  }

  if readings.is_empty() {
    none
  } else {
    Occasion { name, date, words, lines: [line], readings, is_yearly: true }
  }
}

// Adds another time that the occasion took place.
pub fn Occasion.merge(edit self, other: Occasion) {
  claim @words == old @words
  claim every span in (old @readings) + other.readings { @readings.has(span) }

  if other.readings != @readings { @is_listed_twice = true }
  if other.readings.any(span => not @readings.has(span)) { @date.add(" or {other.date}") }
  for span in other.readings { @readings.push_unique(span) }
  @readings.sort_by(span => span.first)
  for line in other.lines { @lines.push_unique(line) }
  @is_yearly = @is_yearly or other.is_yearly
}

// Says whether it took place once, on a date that can be read in several ways.
pub fn Occasion.is_ambiguous(self) -> Bool {
  @readings.size > 1 and not @is_yearly and not @is_listed_twice
}

// Returns the words that matter in a name, sorted, so that "Ruth's wedding" and "wedding of RUTH"
// have the same ones.
fn key_words(name: [Word]) -> List<Text> {
  var words = List<Text>()
  for word in name {
    words.push_unique(word.text)
    if not word.ending.is_empty() { words.push_unique(word.ending) }
  }

  words.sorted()
}

// An occasion, by its position in the list, and the folder that names it. If there's no folder,
// it's the picture's own name that does.
pub data Sighting { occasion: Int, folder: Text? }

pub data Matches {
  sightings: List<Sighting> = [],
  // The name has all of these occasions' words, but doesn't mention them.
  near_misses: List<Int> = [],
}

pub fn search(occasions: [Occasion], name: Str, folder: Text?) -> Matches {
  var found = Matches {}
  if occasions.is_empty() { return found }
  caption = captions.words(name)
  words = key_words(caption)
  for at, occasion in occasions {
    if not occasion.words.all(word => words.has(word)) { continue }
    if occasion.lines.any(line => captions.mentions(caption, line)) {
      found.sightings.push(Sighting { occasion: at, folder })
    } else {
      found.near_misses.push(at)
    }
  }

  found
}

pub fn Matches.add(edit self, other: Matches) {
  @sightings.extend(other.sightings)
  for at in other.near_misses { @near_misses.push_unique(at) }
}

// Keeps the first sighting of each occasion, and drops "wedding" if there's "Ruth's wedding".
pub fn most_specific(occasions: [Occasion], all: [Sighting]) -> List<Sighting> {
  var kept = List<Sighting>()
  for sighting in all {
    words = occasions[sighting.occasion].words
    is_covered = all.any(other => {
      other.occasion != sighting.occasion
        and words.all(word => occasions[other.occasion].words.has(word))
    })

    if not is_covered and kept.all(other => other.occasion != sighting.occasion) {
      kept.push(sighting)
    }
  }

  kept
}

expect key_words(captions.words(each("Ruth's wedding", "the wedding of RUTH", "RuthsWedding")))
  == ["ruth", "wedding"]

expect key_words(captions.words("Zoe\u{308}")) == key_words(captions.words("Zoë"))
