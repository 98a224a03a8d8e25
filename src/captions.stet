// Decides whether the name of a picture or a folder mentions a line of the owner's list.
import unicode
import ./tokens

// A word that matters in a name, or a number.
pub data Word {
  text: Text,  // in lower case, and without a last "s" unless it's "mrs"
  is_number: Bool,
  ending: Text = "",   // the "th" of 5th
  follows_link: Bool,  // There's an "of" or a "to" between it and the word before.
}

// Returns a name's words in order, without the little ones.
pub fn words(name: Str) -> List<Word> {
  all = tokens.split(unicode.nfc(name))
  var found = List<Word>(), follows_link = false
  for at, token in all {
    match token.text {
      "of" | "to" => follows_link = true
      "the" | "and" | "at" | "in" | "s" => {}
      "st" | "nd" | "rd" | "th" if at > 0 and all[at - 1].is_number and token.gap.is_empty() =>
        found[found.size - 1].ending = token.text
      else => {
        found.push(Word {
          text: without_last_s(token.text),
          is_number: token.is_number,
          follows_link,
        })

        follows_link = false
      }
    }
  }

  found
}

// "Ruths" is "Ruth's", but Mrs Smith isn't Mr Smith.
fn without_last_s(word: Str) -> Str {
  if word == "mrs" { word } else { word.trim_suffix("s") }
}

// Says whether the line's words stand together in the name, in order, with only numbers between
// them. In either of the two, "X of Y" and "X to Y" also count as "Y X". A place doesn't count if
// the word just before or after it points to another day.
pub fn mentions(name: [Word], line: [Word]) -> Bool {
  require line.size > 0

  places(name, line).any(place => {
    before = name[..place.start].last_where(word => not word.is_number)
    after = name[place.end..].first_where(word => not word.is_number)
    not (before is some(word) and word.points_to_another_day())
      and not (after is some(word) and word.points_to_another_day())
  })
}

fn Word.points_to_another_day(self) -> Bool { @text is "anniversary" | "eve" | "before" | "after" }

// The words name[start..end].
data Place { start: Int, end: Int }

// Finds where the name has each piece of the line, from single words up to the whole. A piece is
// two shorter ones side by side, so X and Y can be several words, and have links of their own.
fn places(name: [Word], line: [Word]) -> List<Place> {
  // found[from][to] has the places of line[from..to].
  var found = List.filled(line.size, List.filled(line.size + 1, List<Place>()))
  for to in 1..=line.size {
    found[to - 1][to] = places_of_word(name, line[to - 1])
    for from in reverse 0..to - 1 {
      var whole = Set<Place>()
      for cut in from + 1..to {
        for head in found[from][cut] {
          for tail in found[cut][to] {
            if joined(name, head, tail, line[cut].follows_link) is some(place) { whole.add(place) }
          }
        }
      }

      found[from][to] = whole.keys()
    }
  }

  found[0][line.size]
}

fn places_of_word(name: [Word], wanted: Word) -> List<Place> {
  var found = List<Place>()
  for at, word in name {
    if word.text == wanted.text and (wanted.ending.is_empty() or word.ending == wanted.ending) {
      found.push(Place { start: at, end: at + 1 })
    }
  }

  found
}

// Returns the place that two parts of a piece make, if they stand together. The tail may only come
// first if there's a link between them, in the line or in the name.
fn joined(name: [Word], head: Place, tail: Place, is_linked_in_line: Bool) -> Place? {
  if is_just_before(name, head, tail) { return Place { start: head.start, end: tail.end } }
  if not is_just_before(name, tail, head) { return none }
  is_linked = is_linked_in_line or name[tail.end..head.start + 1].any(word => word.follows_link)
  if is_linked { Place { start: tail.start, end: head.end } } else { none }
}

fn is_just_before(name: [Word], first: Place, second: Place) -> Bool {
  first.end <= second.start and name[first.end..second.start].all(word => word.is_number)
}
