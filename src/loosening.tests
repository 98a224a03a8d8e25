// These tests put each loosening word around each way to write a date.
import time { Date }
import ./dates
import ./family_list
import ./sample_names { dates_in, read_name, reading }
import ./sample_surveys { date_if_copied }
import ./samples
import ./wording

// A date or a stretch as it's written, with its real days. A | marks each side of a joiner.
data Written { text: Text, first: Date, last: Date, grain: dates.Grain }

fn day_of(year: Int, month: Int, day: Int) -> Date {
  Date.of(year, month, day) else panic("no such day")
}

fn moved(date: Date, days: Int) -> Date { date.plus_days(days) else panic("too far") }

fn month_from(date: Date, months: Int) -> time.YearMonth {
  date.year_month().plus_months(months) else panic("too far")
}

// Returns ways to write the day, its month and its year, and stretches that begin with them.
fn writings(date: Date) -> List<Written> {
  (year, month) = (Int(date.year), wording.month_names[date.month - 1])
  (day, later_day) = (wording.day_text(date.day_number()), moved(date, 40))
  later_month = wording.month_names[later_day.month - 1]
  decade = year / 10 * 10

  var all = List<Written>()
  for (text, last) in [
    (day, date),
    ("{date}", date),
    ("{month} {date.day}th, {year}", date),
    ("{date}|..|{later_day}", later_day),
    ("{date}| to |{moved(date, 5).day}", moved(date, 5)),
    ("{day}| - |{later_day.day} {later_month}", later_day),
    ("{date.day} {month}| to |{wording.day_text(later_day.day_number())}", later_day),
  ] {
    all.push(Written { text, first: date, last, grain: :day })
  }

  for (text, last) in [
    ("{month} {year}", date),
    ("{year} {month}", date),
    ("{date.month.zero_pad(2)}.{year}", date),
    ("{month}|-|{later_month} {later_day.year}", later_day),
    ("{year} {month}| & |{later_month}", later_day),
  ] {
    all.push(Written {
      text,
      first: date.with_day(1),
      last: last.year_month().last_day(),
      grain: :month,
    })
  }

  for (text, first, last) in [
    ("{year}", year, year),
    ("{decade}s", decade, decade + 9),
    ("{year}|–|{year + 4}", year, year + 4),
    ("{year}|-|{(year + 4) % 100}", year, year + 4),
    ("{decade}s| to |{decade + 10}s", decade, decade + 19),
  ] {
    all.push(Written { text, first: day_of(first, 1, 1), last: day_of(last, 12, 31), grain: :year })
  }

  all
}

// Returns each wording, with a * for the date, and the days that it should give.
fn Written.loosenings(self) -> List<(Text, dates.Span)> {
  (early, late) = match @grain {
    :day => (moved(@first, -2), moved(@last, 2))
    :month => (month_from(@first, -2).first_day(), month_from(@last, 2).last_day())
    :year => (day_of(@first.year - 2, 1, 1), day_of(@last.year + 2, 12, 31))
  }

  about =
    "about *,around *,Circa *,c*,c *,C.*,c. *,ca *,ca. *,abt *,abt.*,approx *,approx. *,~*,~ *"
      + ",*ish,*-ish,* ish,* or so,c. * or so"
  var all = List<(Text, dates.Span)>()
  for (wordings, first, last) in [
    (about, early.day_number(), late.day_number()),
    ("before *,pre *,Pre-*,* or earlier", dates.no_start, @last.day_number()),
    ("after *,post-*,since *,* onwards,* or later", @first.day_number(), dates.no_end),
    ("before about *,pre ~*,c. * or earlier", dates.no_start, late.day_number()),
    ("since c. *,*ish onwards,about * or later", early.day_number(), dates.no_end),
  ] {
    for pattern in wordings.split(',') { all.push((pattern, dates.Span { first, last })) }
  }

  all
}

fn readings_in(name: Str) -> List<List<dates.Span>> {
  read_name(name).mentions.map(mention => mention.readings)
}

fn told(date: Str) -> List<dates.Span>? {
  list = family_list.parse("a.jpg = {date}", ["a.jpg"], samples.today) catch _ { return none }
  list.told.get("a.jpg")?.readings
}

fn expect_read_as(text: Str, span: dates.Span) {
  expect (text, readings_in("Gran {text} at home")) == (text, [[span]])
  expect (text, told(text)) == (text, if text.has('~') { none } else { [span] })
}

fn expect_loosened(date: Date) {
  for written in writings(date) {
    for (pattern, span) in written.loosenings() {
      expect_read_as(pattern.replace("*", written.text.replace("|", "")), span)

      // A word on either end of a stretch loosens all of it.
      [from, joiner, to] = written.text.split('|').list() else continue
      expect_read_as("{pattern.replace("*", from)}{joiner}{to}", span)
      expect_read_as("{from}{joiner}{pattern.replace("*", to)}", span)
    }
  }
}

test "each word loosens each way to write a date, in a name and in her list" {
  expect_loosened(moved(day_of(1913, 1, 1), 1217 * each(0..24)))
}

test "so it does at the edges of a month and a year" {
  expect_loosened(each(day_of(1975, 12, 31), day_of(1976, 2, 29), day_of(1976, 4, 30)))
}

test "a yearly occasion is loosened in each year" {
  (pattern, date) = (each("about *", "c. *", "*ish", "* or so"), each("1 March", "June", "May 3-5"))
  occasion =
    family_list.parse("Fair = {pattern.replace("*", date)}", [], samples.today).occasions[0]
  expect occasion.is_yearly and occasion.readings.size == samples.today.year - 1825
  expect told("about {date} 1976") == [occasion.readings[1976 - 1826]]
}

test "a word or a sign that loosens a year isn't passed over" {
  stem = each(
    "Gran c. 1920",
    "Gran c1920",
    "Gran abt 1920",
    "Gran ~1920",
    "Gran 1920ish",
    "ca 1920/Gran",
  )
  expect date_if_copied("{stem}.jpg") == "1918 to 1922"
  expect date_if_copied(each("house pre-1980.jpg", "house 1980 or earlier.jpg"))
    == "1980 or earlier"
  expect date_if_copied(each("house post-1980.jpg", "house 1980 onwards.jpg")) == "1980 to 2015"
  expect date_if_copied("pre-school 1980.jpg") == "1980"
}

test "nor is one that loosens a month, a day or a stretch" {
  expect date_if_copied("Gran about June 1975.jpg") == "April 1975 to August 1975"
  expect date_if_copied("Gran about 1 March 1976.jpg") == "28 February 1976 to 3 March 1976"
  expect date_if_copied("Gran about 1970s.jpg") == "1968 to 1981"
  expect date_if_copied("Gran c. 1974-78.jpg") == "1972 to 1980"
  expect date_if_copied("picnic about 03-04-2005.jpg")
    == "2 March 2005 to 6 March 2005 or 1 April 2005 to 5 April 2005"
}

test "rough dates" {
  expect reading("about 1975") == "1973 to 1977"
  expect reading("before 1980") == "1980 or earlier"
  expect reading("after June 1998") == "June 1998 or later"
}

test "a loosening word before the year puts the whole year in doubt" {
  expect dates_in(each("June c. 1975", "14 June ~1975", "June 14-16, about 1975")) == "1973 to 1977"
  expect dates_in("June pre-1980") == "1980 or earlier"
  expect dates_in("1974 to June c. 1975") == "1972 to 1977"
}

test "after one date and before another is the time between them" {
  expect dates_in(each("after 1970 - before 1980", "post-1970 to pre-1980")) == "1970 to 1980"
}

test "a loosening word makes no date of a count, a size, an age, a surname or a hash" {
  expect dates_in(each("IMG_1998 or so", "post 1920x1080", "c1987a4f3")) == ""
  expect dates_in(each("2005 - about 25 years", "Janish 2005", "9f3a7c 2005")) == "2005"
  expect dates_in("scanned c. 2009") == "copied 2007 to 2011"
}

test "a date is loosened beside a hash, and after a camera's count" {
  expect dates_in(each("a1b2c3d4 ~1920", "c1920 a1b2c3d4")) == "1918 to 1922"
  expect dates_in("Gran_c14Dec1998") == "12 December 1998 to 16 December 1998"
  expect dates_in("IMG_1999_03_04_2005 or earlier") == "3 April 2005 or earlier"
  expect read_name("Gran ~1920").mentions[0].text == "~1920"
}
