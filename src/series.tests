// These tests write out series of days, months and years, in each style and with each joiner.
import ./family_list
import ./names
import ./samples
import ./wording

table Joiner      | text: Str {
  comma           | ", "
  bare_comma      | ","
  and_word        | " and "
  comma_and       | ", and "
  ampersand       | " & "
  comma_ampersand | ", & "
  or_word         | " or "
}

// Returns every choice of two or three of the numbers, and all of them, in rising order.
fn rising(numbers: [Int]) -> List<List<Int>> {
  var all: List<List<Int>> = [[]]
  for number in numbers { all.append(all.map(chosen => chosen + [number])) }
  all.filter(chosen => chosen.size is 2 | 3 or chosen.size == numbers.size)
}

// Puts the members in place of the pattern's *, with `last` before the last of them.
fn written(pattern: Str, members: [Text], joiner: Joiner, last: Joiner) -> Text {
  most = members[..members.size - 1].join(joiner.text)
  pattern.replace("*", "{most}{last.text}{members[members.size - 1]}")
}

fn dates_in(name: Str) -> Text {
  names.read(name, 2027).mentions.map(mention => wording.readings_text(mention.readings)).join("; ")
}

fn expect_stretch(text: Str, first: Str, last: Str) {
  whole = samples.span(first, last)
  expect "{text}: {dates_in("fair {text} at home")}" == "{text}: {wording.span_text(whole)}"
  expect family_list.parse("a.jpg = {text}", ["a.jpg"], 2027).told.get("a.jpg")?.readings == [whole]

  // A loosening word applies to all of it.
  expect names.read("pre {text}", 2027).mentions.map(date => date.readings[0].last) == [whole.last]
  expect names.read("{text} or later", 2027).mentions.map(date => date.readings[0].first)
    == [whole.first]
}

test "days of one month are one stretch" {
  (joiner, last) = (each(Joiner.all), each(Joiner.all))
  for (pattern, member) in [
    ("* June 1955", "*"),
    ("* of June 1955", "*th"),
    ("June *, 1955", "*"),
    ("* 1955", "* June"),
    ("*, 1955", "June *"),
    ("*", "* June 1955"),
    ("*.06.1955", "*"),
    ("*/6/55", "*"),
    ("1955-06-*", "*"),
    ("*", "1955-06-*"),
    ("*", "*.06.55"),
  ] {
    for days in rising([13, 14, 15, 21, 30]) {
      text = written(pattern, days.map(day => member.replace("*", "{day}")), joiner, last)
      expect_stretch(text, "1955-06-{days[0]}", "1955-06-{days[days.size - 1]}")
    }
  }
}

test "so are months of one year, even those that could be people or the next year" {
  (joiner, last, year) = (each(Joiner.all), each(Joiner.all), each(1998, 2004))
  for months in rising([1, 4, 5, 6, 12]) {
    in_words = months.map(month => Text(wording.month_names[month - 1]))
    in_digits = months.map(month => month.zero_pad(2))
    var styles: List<(Text, List<Text>)> = [
      ("* {year}", in_words),
      ("{year} *", in_words),
      ("*", in_words.map(month => "{month} {year}")),
      ("*/{year}", in_digits),
      ("*", in_digits.map(month => "{year}-{month}")),
    ]

    if year == 1998 { styles.push(("1998-*", in_digits)) }
    end = "{in_digits[months.size - 1]}-{if months[months.size - 1] is 4 | 6 { 30 } else { 31 }}"
    for (pattern, members) in styles {
      expect_stretch(
        written(pattern, members, joiner, last),
        "{year}-{in_digits[0]}-01",
        "{year}-{end}",
      )
    }
  }
}

test "so are years" {
  (joiner, last) = (each(Joiner.all), each(Joiner.all))
  for years in rising([1899, 1974, 1975, 2004, 2005]) {
    text = written("*", years.map(year => "{year}"), joiner, last)
    expect_stretch(text, "{years[0]}-01-01", "{years[years.size - 1]}-12-31")
  }
}
