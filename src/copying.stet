// Recognizes the names that speak of a scan, a backup or another copy, and the dates that are the
// copy's and not the picture's.
import ./dates
import ./phrases { Phrase }
import ./tokens { Token, is_word_at }

pub fn mentions_scanning(name: Str) -> Bool {
  tokens.split(name).any(token => token.text is "scan" | "scans" | "scanned" | "scanner" | "slides")
}

// A date that may be older than this is only taken for a copy's if it's beside the word.
const first_copying_year = 1990

// How far from a word a date may stand and still be the copy's, if it's from that year on.
type Reach = beside | rest_of_name | whole_name

// A word for copying. Any date right after it is the copy's, even with one of its `links` between.
// So "Backup of 2015" has the date of the copy, but "Scan of 1974" has that of the picture.
table Word | links: [Str]               | may_follow_date: Bool | reach: Reach {
  backup   | ["on", "in", "of", "from"] | true                  | :whole_name
  imports  | ["on", "in", "of", "from"] | true                  | :beside
  scanned  | ["on", "in"]               | false                 | :rest_of_name
  scan     | ["on", "in"]               | false                 | :beside
}

// The plurals come first, so that "BackupS" is taken whole.
const backup_spellings: [Str] = [
  "backups", "back ups", "backup", "back up", "backedup", "backed up",
]

// Returns the word for copying that begins here, and the position of the token that follows it.
fn word_at(words: [Token], at: Int) -> (Word, Int)? {
  if words[at].is_number { return none }
  match words[at].text {
    "import" | "imports" => (:imports, at + 1)
    "scanned" | "copied" => (:scanned, at + 1)
    "scan" | "downloaded" | "imported" => (:scan, at + 1)
    else => {
      for spelling in backup_spellings {
        if tokens.after_spelling(words, at, spelling) is some(end) { return (:backup, end) }
      }

      none
    }
  }
}

// Says whether the date that begins at this token is the day on which a copy was made.
pub fn is_date_of_copy(reader: phrases.Reader, at: Int, date: Phrase) -> Bool {
  words = reader.tokens
  is_recent = dates.year_of(dates.hull(date.readings).first) >= first_copying_year
  for start in 0..words.size {
    (word, end) = word_at(words, start) else continue
    if end == at or (end == at - 1 and is_word_at(words, end, word.links)) { return true }

    // In "1974 backup 2015", the word belongs to the second date.
    if word.may_follow_date and start == date.end and reader.read_at(end) is none { return true }

    is_in_reach = word.reach is :whole_name or (word.reach is :rest_of_name and start < at)
    if is_recent and is_in_reach { return true }
  }

  false
}
