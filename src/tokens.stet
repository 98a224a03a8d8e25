// Splits a name or a line into words and numbers.
import unicode

pub data Token {
  text: Text,  // in lower case
  gap: Text,   // what stands between this token and the one before
  is_number: Bool,
  start: Size,  // where it is in the original text, in bytes
  end: Size,
}

type Kind = digit | capital | letter | other

fn kind_of(c: Char) -> Kind {
  if c is '0'..='9' { return :digit }
  if unicode.is_upper(c) { return :capital }
  if unicode.is_letter(c) { :letter } else { :other }
}

// A capital begins a new word in "RuthWedding", but not in "IMG".
table continues(before: Kind, next: Kind) -> Bool {
  :digit   | :digit              => true
  :capital | :capital or :letter => true
  :letter  | :letter             => true
  _        | _                   => false
}

pub fn split(text: Str) -> List<Token> {
  var tokens = List<Token>(), before = Kind.other, gap = "", at = 0
  for c in text.chars {
    kind = kind_of(c)
    end = at + c.utf8_size()
    if kind is :other {
      gap.push_char(c)
    } else {
      if not continues(before, kind) {
        tokens.push(Token {
          text: "",
          gap: replace(edit gap, ""),
          is_number: kind is :digit,
          start: at,
          end,
        })
      }

      edit token = tokens[tokens.size - 1]
      token.text.push_char(unicode.lower_char(c))
      token.end = end
    }

    before = kind
    at = end
  }

  tokens
}

// Returns the token's value, if it's a number with that many digits.
pub fn number_at(tokens: [Token], at: Int, fewest: Int, most: Int) -> Int? {
  token = try tokens.get(at)
  if token.is_number and fewest <= token.text.size <= most { token.text.to_int() } else { none }
}

pub fn is_word_at(tokens: [Token], at: Int, words: [Str]) -> Bool {
  tokens.get(at) is some(token) and words.has(token.text)
}

pub fn is_gap_before(tokens: [Token], at: Int, gaps: [Str]) -> Bool {
  tokens.get(at) is some(token) and gaps.has(token.gap)
}

// Returns where these words end, if they're spelled here in any letter case. Unlike `is_word_at`,
// this finds a word that capitals have split, as in "bACK". A hyphen or an underscore is a space.
pub fn after_spelling(tokens: [Token], at: Int, words: Str) -> Int? {
  var rest = words, end = at
  while not rest.is_empty() {
    token = try tokens.get(end)
    if end > at and not token.gap.is_empty() {
      if token.gap is not " " | "-" | "_" { return none }
      rest = try rest.strip_prefix(" ")
    }

    rest = try rest.strip_prefix(token.text)
    end += 1
  }

  end
}

// Says whether the number is a size in pixels, as in 1920x1080 or 2000px.
pub fn is_measure(words: [Token], at: Int) -> Bool {
  if number_at(words, at, 4, 4) is none { return false }
  (is_word_at(words, at + 1, ["x", "px"]) and is_gap_before(words, at + 1, [""]))
    or (is_word_at(words, at - 1, ["x"]) and is_gap_before(words, at, [""]))
    or [at, at + 1].any(next => is_gap_before(words, next, ["×", " × "]))
    or [-1, 1].any(side => {
      is_word_at(words, at + side, ["x"]) and number_at(words, at + 2 * side, 3, 4) is not none
    })
}

expect split("RuthWedding_IMG07").map(token => token.text) == ["ruth", "wedding", "img", "07"]
expect split("Zoë - 3")[1] == Token { text: "3", gap: " - ", is_number: true, start: 7, end: 8 }
