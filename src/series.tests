// These tests write out series of days, months and years, in each style and with each joiner.
import ./family_list
import ./sample_names { dates_in, read_name }
import ./sample_surveys { date_if_copied }
import ./samples
import ./wording

table Joiner      | text: Str {
  comma           | ", "
  bare_comma      | ","
  late_comma      | " ,"
  and_word        | " and "
  comma_and       | ", and "
  ampersand       | " & "
  comma_ampersand | ", & "
  or_word         | " or "
}

// Returns every choice of two or three of the numbers, and all of them, in rising order.
fn rising(numbers: [Int]) -> List<List<Int>> {
  var all: List<List<Int>> = [[]]
  for number in numbers { all.append(all.map(chosen => chosen + [number])) }
  all.filter(chosen => chosen.size is 2 | 3 or chosen.size == numbers.size)
}

// Puts the members in place of the pattern's *, with `last` before the last of them.
fn written(pattern: Str, members: [Text], joiner: Joiner, last: Joiner) -> Text {
  most = members[..members.size - 1].join(joiner.text)
  pattern.replace("*", "{most}{last.text}{members[members.size - 1]}")
}

fn expect_stretch(text: Str, first: Str, last: Str) {
  whole = samples.span(first, last)
  expect "{text}: {dates_in("fair {text} at home")}" == "{text}: {wording.span_text(whole)}"
  expect family_list.parse("a.jpg = {text}", ["a.jpg"], samples.today).told.get("a.jpg")?.readings
    == [whole]

  // A loosening word applies to all of it.
  expect read_name("pre {text}").mentions.map(date => date.readings[0].last) == [whole.last]
  expect read_name("{text} or later").mentions.map(date => date.readings[0].first) == [whole.first]
}

test "days of one month are one stretch" {
  (joiner, last) = (each(Joiner.all), each(Joiner.all))
  for (pattern, member) in [
    ("* June 1955", "*"),
    ("* of June 1955", "*th"),
    ("June *, 1955", "*"),
    ("* 1955", "* June"),
    ("*, 1955", "June *"),
    ("*", "* June 1955"),
    ("*.06.1955", "*"),
    ("*/6/55", "*"),
    ("1955-06-*", "*"),
    ("*", "1955-06-*"),
    ("*", "*.06.55"),
  ] {
    for days in rising([13, 14, 15, 21, 30]) {
      text = written(pattern, days.map(day => member.replace("*", "{day}")), joiner, last)
      expect_stretch(text, "1955-06-{days[0]}", "1955-06-{days[days.size - 1]}")
    }
  }
}

test "so are months of one year, even those that could be people or the next year" {
  (joiner, last, year) = (each(Joiner.all), each(Joiner.all), each(1998, 2004))
  for months in rising([1, 4, 5, 6, 12]) {
    in_words = months.map(month => Text(wording.month_names[month - 1]))
    in_digits = months.map(month => month.zero_pad(2))
    var styles: List<(Text, List<Text>)> = [
      ("* {year}", in_words),
      ("{year} *", in_words),
      ("*", in_words.map(month => "{month} {year}")),
      ("*/{year}", in_digits),
      ("*", in_digits.map(month => "{year}-{month}")),
    ]

    if year == 1998 { styles.push(("1998-*", in_digits)) }
    end = "{in_digits[months.size - 1]}-{if months[months.size - 1] is 4 | 6 { 30 } else { 31 }}"
    for (pattern, members) in styles {
      expect_stretch(
        written(pattern, members, joiner, last),
        "{year}-{in_digits[0]}-01",
        "{year}-{end}",
      )
    }
  }
}

test "so are years" {
  (joiner, last) = (each(Joiner.all), each(Joiner.all))
  for years in rising([1899, 1974, 1975, 2004, 2005]) {
    text = written("*", years.map(year => "{year}"), joiner, last)
    expect_stretch(text, "{years[0]}-01-01", "{years[years.size - 1]}-12-31")
  }
}

test "a member may be a stretch, the next year's two digits, or loosened" {
  expect dates_in(
    each("14, 16-18 June 1998", "14-16, 18 June 1998", "June 14, 16-18, 1998", "1998-06-14, 16-18")
  ) == "14 June 1998 to 18 June 1998"
  expect dates_in(each("2004, 05 or 06", "2004-05 and 2005-06", "2004, 2005-2006"))
    == "2004 to 2006"
  expect dates_in(each("1974 or c. 1975", "1974 or so, 1975", "1974, ~1975")) == "1972 to 1977"
}

test "a dash goes on with a series whose year comes first" {
  expect dates_in("1998 June, August-September") == "June 1998 to September 1998"
}

test "a series keeps the readings that aren't part of it" {
  expect dates_in("3, 4, 5.06.1998") == "6 May 1998 or 3 June 1998 to 5 June 1998"
  expect dates_in(each("03-04-2005 and 05-04-2005", "3.04.05, 5.04.05"))
    == "4 March 2005 or 3 April 2005 to 5 April 2005 or 4 May 2005"
}

test "dates that fall, are of different kinds or cross a month or a year are no series" {
  expect dates_in("1975 or 1974") == "1975; 1974"
  expect dates_in("1974, 1975, 1960") == "1974 to 1975; 1960"
  expect dates_in("1974 or March 1975") == "1974; March 1975"
  expect dates_in("March 1974 or March 1975") == "March 1974; March 1975"
  expect dates_in("4 March 2005 or 3 April 2005") == "4 March 2005; 3 April 2005"
}

test "nor is a count, a time, an age, a size or a person a member" {
  expect dates_in(
    each(
      "IMG_14, 16 June 1998",
      "5, 1998-06-16",
      "1998-06-16, 18:30",
      "1998-06-16, 18-30-00",
      "16 June 1998, 20 guests",
    )
  ) == "16 June 1998"
  expect dates_in(
    each(
      "IMG_1974, 1998",
      "1998, 25 years",
      "1998, 2000x1500",
      "Tom and June 1998",
      "Aunt May and June 1998",
    )
  ) == "1998"
  expect read_name("IMG_14, 16 June 1998").counter?.number == 14
}

test "a list of days, months or years isn't dated by just one of them" {
  days = each("14, 15, 16 June 1998", "14, 15 and 16 June 1998", "June 14, 15, 16, 1998")
  expect date_if_copied("fair {days}.jpg") == "14 June 1998 to 16 June 1998"
  expect date_if_copied("fair June, July, August 1998.jpg") == "June 1998 to August 1998"
  expect date_if_copied("fair 1974 or 1975.jpg") == "1974 to 1975"
  expect date_if_copied("fair 1974, 1975 & 1978.jpg") == "1974 to 1978"
  expect date_if_copied(each("IMG_14, 16 June 1998.jpg", "fair June 16, 1998.jpg"))
    == "16 June 1998"
}
