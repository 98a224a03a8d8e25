import ./sample_names { dates_in, read_name, spellings }
import ./sample_surveys { date_alone, date_with_crowd, dates_of, plain, taken }

test "the day of a scan or a backup isn't the day of a picture" {
  expect dates_in("Fair 1974 scanned in 2009") == "1974; copied 2009"
  expect dates_in("Scan 2009-05-01 0001") == "copied 1 May 2009"
  expect dates_in(each("Backup 2015", "2015 backup")) == "copied 2015"
  expect dates_in("Scans 1970s") == "1970 to 1979"
}

test "a backup or an import may stand on either side of its date" {
  (word, date) = (each("Backup", "backups", "Import", "imports"), each(spellings(13)))
  link = each("", "of", "from", "on")
  expect dates_in(each("{word} {link} {date}", "{date} {word}")) == "copied 13 June 1955"

  // These are the dates of what was copied.
  expect dates_in(each("Scan of {date}", "copied from {date} album")) == "13 June 1955"
  expect dates_in("{date} {word} 2015") == "13 June 1955; copied 2015"
}

// Dates on each side of the end of 1989, and whether all of their days are after it.
const around_1990: [(Str, Bool)] = [
  ("1976", false),
  ("31 December 1989", false),
  ("1985-1995", false),
  ("c. 1991", false),
  ("before 2015", false),
  ("30-03-12", false),  // This may be in 1930.
  ("1 January 1990", true),
  ("1990s", true),
  ("c. 1992", true),
  ("after 1990", true),
  ("March 2015", true),
  ("03-04-2005", true),
  ("20150312", true),
]

fn expect_use(name: Str, date: Str, is_used: Bool) {
  expect (name, dates_in(name)) == (name, "{if is_used { "" } else { "copied " }}{dates_in(date)}")
}

// The bits of `capitals` say which letters are capitals.
fn in_mixed_case(word: Str, capitals: u16) -> Text {
  var text = ""
  for at in 0..word.size {
    letter = word[at..at + 1]
    text.add(if (capitals >> at) % 2 == 1 { letter.upper_ascii() } else { letter })
  }

  text
}

test "however and wherever a name says backup, only an old date apart from it is used" (
  capitals: u16,
) {
  for spelling in ["backup", "back up", "back-up", "back_up", "backed up", "backed-up", "backups"] {
    word = in_mixed_case(spelling, capitals)
    for (date, is_recent) in around_1990 {
      for name in ["{word} of old PC {date}", "{date} PC {word}", "My {word} (Tom's, {date})"] {
        expect_use(name, date, is_used: not is_recent)
      }

      for name in ["{word} {date}", "{word} of {date}", "{word} on {date}", "{date} {word}"] {
        expect_use(name, date, is_used: false)
      }
    }
  }
}

test "words that only look like a backup cost no date" {
  words = each("back upstairs", "hatchback up", "Welcome back, up north", "back lit up", "up back")
  expect dates_in(each("{words} 2004", "2004 {words}", "Import of Paris 2004")) == "2004"
}

test "after scanned or copied only an old date is used, and before it any date is" {
  word = each("scanned", "Scanned", "SCANNED", "copied", "Copied")
  for (date, is_recent) in around_1990 {
    for between in ["Image", "from", "by Tom", "by Tom, at the library on"] {
      expect_use("{word} {between} {date}", date, is_used: not is_recent)
      expect_use("Gran ({word} {between} {date}) cropped", date, is_used: not is_recent)
      expect_use("Paris {date} {word} {between}", date, is_used: true)
    }

    expect_use("{word} {date}", date, is_used: false)
    expect_use("{word} in {date}", date, is_used: false)
    expect read_name("{word} 2009, Gran {date}").mentions.map(mention => mention.is_about_copying)
      == [true, is_recent]
  }
}

test "the day of a scan or a backup isn't passed off as a picture's" {
  expect dates_of(["a.jpg@2009-06-14"], top_name: "Scans") == ["2009 or earlier"]
  expect date_alone(each("Backup of 2015-03-12/a.jpg", "2015-03-12 import/a.jpg")) == "no date"
}

test "a backup's date doesn't date its pictures, but an older one or a folder inside does" {
  for folder in [
    "Back up 2015",
    "BackUp 2015",
    "Back-up March 2015",
    "Backed up 2015",
    "Backup of old PC 2015",
    "2015 PC backup",
  ] {
    expect date_with_crowd(plain("{folder}/Gran.jpg")) == "2015 or earlier"
  }

  expect date_with_crowd(taken("Back up 2015/IMG_0001.jpg", "2009-06-14")) == "14 June 2009"
  expect date_with_crowd(plain("Back up 2015/Paris 2004/a.jpg")) == "2004"
  expect date_with_crowd(plain("Backup of wedding 1976/a.jpg")) == "1976"
}

test "nor does the date of a scan or a copy, with other words before it" {
  (path, date) = each(
    ("Scanned Image 2009-06-14.jpg", "2015 or earlier"),
    ("Scanned by Tom 14 June 2009/Gran.jpg", "2015 or earlier"),
    ("Copied from Tom 2012/Gran.jpg", "2015 or earlier"),
    ("Copied from Tom 2012/Paris 2004/a.jpg", "2004"),
    ("Paris 2004 scanned by Tom 2009.jpg", "2004"),
    ("Scanned photos 1974/a.jpg", "1974"),
    ("Scanned photos 1985-1995/a.jpg", "1985 to 1995"),
    ("Scan of 1994.jpg", "1994"),
  )

  expect date_with_crowd(plain(path)) == date
}
