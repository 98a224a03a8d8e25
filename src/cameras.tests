// These tests survey pictures that have dates inside.
import ./report
import ./sample_surveys {
  crowd, date_with_crowd, dates_with_crowd, entries_with_crowd, plain, reason_texts, surveyed,
  taken,
}
import ./samples { moment }
import ./file_paths

fn saved(picture: Picture, when: Str) -> Picture { Picture { ..picture, modified: moment(when) } }

fn reasons_of(picture: Picture, list: Str = "") -> List<Text> {
  reason_texts(entries_with_crowd([picture], list)[0])
}

test "the camera's day dates a picture, and a reason names the camera safely" {
  expect date_with_crowd(taken("a.jpg", "2004-06-14 23:30")) == "14 June 2004"
  expect reasons_of(taken("a.jpg", "2004-06-14", "A\n70"))[0]
    == `The camera "A\x0a70" says 14 June 2004.`
}

test "it narrows, settles readings and conflicts, just after the folders" {
  (path, list, date) = each(
    ("picnic 03-04-2005.jpg", "", "3 April 2005"),
    ("2005/lake.jpg", "", "3 April 2005"),
    ("Backup 2015/lake.jpg", "", "3 April 2005"),
    ("beach 1999.jpg", "", "1999?!"),
    ("1999/more/beach.jpg", "", "1999?!"),
    ("cake.jpg", "cake.jpg = 2005", "2005"),
    ("barn.jpg", "barn.jpg = 2003", "2003!"),
    ("fair.jpg", "Fair = 2003", "2003?!"),
    ("fair.jpg", "Fair = 3 May", "3 April 2005?!"),
  )
  expect date_with_crowd(taken(path, "2005-04-03"), list) == date
}

test "it bounds its neighbors, and settles its folder's date" {
  run = [
    taken("IMG_0001.jpg", "2004-06-14"),
    plain("IMG_0002.jpg"),
    taken("IMG_0003.jpg", "2004-06-20"),
  ]
  expect dates_with_crowd(run)[1] == "14 June 2004 to 20 June 2004?"
  expect dates_with_crowd([taken("03-04-2005/a.jpg", "2005-04-03"), plain("03-04-2005/b.jpg")])
    == ["3 April 2005", "3 April 2005?"]
}

test "like a name's day, it's doubted on the copying day and conflicts after it" {
  expect date_with_crowd(taken("a.jpg", "2015-03-12")) == "12 March 2015?"
  expect date_with_crowd(taken("a.jpg", "2015-03-14")) == "14 March 2015?!"
}

test "the date inside a scan or an old print isn't used, and a reason says why" {
  scan = taken("Gran.jpg", "2009-06-14", has_exposure: false)
  (picture, date, why) = each(
    (taken("Scans/Gran.jpg", "2009-06-14"), "2015 or earlier", "speaks of scans"),
    (taken("Gran scan.jpg", "2009-06-14"), "2015 or earlier", "speaks of scans"),
    (scan, "2015 or earlier", "no exposure time"),
    (
      saved(Picture { ..scan, path: "Dad.jpg" }, "2009-06-14"),
      "2009 or earlier",
      "no exposure time",
    ),
    (taken("Gran 1952.jpg", "2009-06-14"), "1952", "an old print"),
    (taken("Gran before 1989.jpg", "2009-06-14"), "1989 or earlier", "an old print"),
  )
  expect date_with_crowd(picture) == date
  expect reasons_of(picture).any(text => {
    text.starts_with(`The camera "PowerShot A70" says 14 June 2009, but `)
      and text.contains(why)
      and text.ends_with(", so that date isn't used.")
  })
}

test "a scan's file time doesn't choose between its readings either" {
  scan = taken("03-04-2005.jpg", "2005-04-03", has_exposure: false)
  expect date_with_crowd(saved(scan, "2005-04-03")) == "4 March 2005 or 3 April 2005"
}

test "a picture that may be from 1990 isn't taken for an old print" {
  expect date_with_crowd(taken("Mum c. 1988.jpg", "2009-06-14")) == "1986 to 1990?!"
  expect date_with_crowd(taken("Mum.jpg", "2009-06-14"), "Mum.jpg = c. 1988") == "1986 to 1990!"
  expect date_with_crowd(taken("1987/Mum.jpg", "2009-06-14"), "Mum.jpg = c. 1988") == "1986 to 1990"
}

test "a clock was wrong before 1990, after tomorrow and on any 1 January" {
  picture =
    taken("a.jpg", each("0001-02-03", "1989-12-31", "2009-01-01", "2027-01-09", "9999-12-31"))
  expect date_with_crowd(picture) == "2015 or earlier"
  expect reasons_of(picture)[1]
    .ends_with("clock seems to have been wrong, so that date isn't used.")
}

test "it was right on the days next to those" {
  expect date_with_crowd(taken("a.jpg", "1990-01-02")) == "2 January 1990"
  expect date_with_crowd(taken("a.jpg", "2008-12-31")) == "31 December 2008"
  expect date_with_crowd(saved(taken("a.jpg", "2027-01-08"), "2027-01-07")) == "8 January 2027"
}

// Seven pictures that were saved 40 seconds apart on 2 August 2009.
fn burst(prefix: Str, shown: Str = "2009-08-02", has_exposure: Bool = true) -> List<Picture> {
  List.filled_by(7, at => Picture {
    ..taken("{prefix}IMG_000{at + 1}.jpg", shown, has_exposure: has_exposure),
    modified: moment("2009-08-02") + 40s * at,
  })
}

fn copy_count(pictures: [Picture], list: Str = "") -> Int {
  entries_with_crowd(pictures, list).count(entry => entry.stamp.kind is :copied)
}

test "pictures that were saved on their camera's day are no crowd" {
  expect dates_with_crowd(burst("Party/")).all(date => date == "2 August 2009")
  expect copy_count(burst(each("Party/", "1999/", "1 May 2003 "))) == 0
  expect copy_count(burst("2 August 2009 ", "2003-05-01")) == 0
}

test "they are if that's another day, or isn't used" {
  expect copy_count(burst("Party/", "2009-08-01")) == 7
  expect copy_count(burst("Party/", has_exposure: false)) == 7
  expect copy_count(burst(each("Scans/", "1952/"))) == 7
}

test "a file time on the day that a wrong clock showed isn't used" {
  reset = taken("c.jpg", "2000-01-01", has_exposure: each(true, false))
  expect date_with_crowd(saved(reset, "2000-01-01")) == "no date"
  expect reasons_of(saved(reset, "2000-01-01"))
    .has("The file's time, 1 January 2000, is from a clock that was wrong.")
  expect entries_with_crowd([saved(reset, "2000-01-02")])[0].stamp.kind is :lone
}

test "such files make no crowd, and belong to no other" {
  reset = burst("", "2000-01-01").map(picture => saved(picture, "2000-01-01"))
  others = reset.map(picture => saved(plain("other/{picture.path}"), "2000-01-01"))
  expect copy_count(reset + others[..4]) == 0
  expect copy_count(reset + others) == 7
  expect dates_with_crowd(reset + others)[0] == "no date"
}

fn printed(pictures: [Picture], list: Str = "") -> Text {
  report.report(surveyed(pictures + crowd(5), list), [])
}

test "CAMERAS counts the pictures that have a date and an exposure time, used or not" {
  pictures = [
    taken("a.jpg", "2000-12-31"),
    taken("b.jpg", "2000-01-01"),
    taken("Scans/c.jpg", "2000-06-14"),
    taken("d.jpg", "2009-06-14", has_exposure: false),
    taken("e.jpg", "2009-06-14", "CanoScan", has_exposure: false),
    taken("f.jpg", "2012-06-14", "iPhone\t4"),
    taken("g.jpg", "2004-06-14", "FinePix A303"),
  ]
  expect printed(pictures).contains("""
      12 March 2015 (12 files)

    == CAMERAS ==

      FinePix A303: 1 picture, 14 June 2004
      iPhone\\x094: 1 picture, 14 June 2012
      PowerShot A70: 3 pictures, 1 January 2000 to 31 December 2000

    == TIMELINE ==
    """)
  expect not printed(pictures[3..5]).contains("CAMERAS")
}

fn after_a_reset() -> List<Picture> {
  [
    taken("a.jpg", "2000-01-01"),
    taken("b.jpg", "2000-01-03"),
    saved(taken("c.jpg", "2000-01-01"), "2000-01-01"),
    taken("d.jpg", "2000-01-03", "FinePix A303"),
  ]
}

const reset_line = "\n  PowerShot A70: 3 pictures, 1 January 2000 to 3 January 2000\n"

test "her list can call one camera's clock wrong" {
  (pictures, list) = (after_a_reset(), "\ncamera: powershot a70 = wrong")
  expect dates_with_crowd(pictures)
    == ["2015 or earlier", "3 January 2000", "no date", "3 January 2000"]
  expect dates_with_crowd(pictures, list)
    == ["2015 or earlier", "2015 or earlier", "no date", "3 January 2000"]
  expect printed(pictures).contains(reset_line) and printed(pictures, list).contains(reset_line)
  expect date_with_crowd(saved(pictures[1], "2000-01-03"), list) == "no date"
  expect reasons_of(pictures[1], list)[1]
    .contains("line 2 of your list says that its clock was wrong")
}

test "models that differ only in case are listed apart, but one line covers both" {
  pictures = [taken("a.jpg", "2004-06-14", "Lumix"), taken("b.jpg", "2004-06-15", "LUMIX")]
  expect printed(pictures)
    .contains("  LUMIX: 1 picture, 15 June 2004\n  Lumix: 1 picture, 14 June 2004\n")
  expect dates_with_crowd(pictures, "camera: lumix = wrong")
    == ["2015 or earlier", "2015 or earlier"]
}

test "any camera can be named as CAMERAS shows it" (model: Text) {
  for name in ["x{model}", "{model}.jpg", "a.jpg = #{model}", "unnamed"] {
    picture = taken("a.jpg", "2004-06-14", name)
    expect date_with_crowd(picture, "camera: {file_paths.shown(name).upper_ascii()} = wrong")
      == "2015 or earlier"
  }
}

const moved = "camera: PowerShot A70 = 3 January 2000 was 14 June 2004"

test "her list can move one camera's days" {
  pictures = after_a_reset()
  expect dates_with_crowd(pictures, moved)
    == ["12 June 2004", "14 June 2004", "12 June 2004", "3 January 2000"]
  expect printed(pictures, moved).contains(reset_line)
  expect reasons_of(pictures[2], "\n{moved}") == [
    `The camera "PowerShot A70" says 1 January 2000, which line 2 of your list moves to 12 June 2004.`,
    "The file's time, 1 January 2000, is from a clock that was wrong.",
  ]
}

// Where it is, the picture goes by its lone file time.
test "a moved day is only wrong before 1990 or after tomorrow" {
  (on_clock, value, date) = each(
    ("2050-06-13", "14 June 2050 was 2 January 1990", "1 January 1990"),
    ("2050-06-12", "14 June 2050 was 2 January 1990", "7 January 2027?"),
    ("1980-01-02", "1 January 1980 was 7 January 2027", "8 January 2027"),
    ("1980-01-03", "1 January 1980 was 7 January 2027", "7 January 2027?"),
    ("9999-12-31", "1 January 1980 was 7 January 2027", "7 January 2027?"),
    ("0001-01-01", "14 June 2050 was 2 January 1990", "7 January 2027?"),
    ("2005-01-01", "3 May 2004 was 3 May 2004", "1 January 2005"),
  )
  (picture, list) =
    (saved(taken("a.jpg", on_clock), "2027-01-07"), "camera: PowerShot A70 = {value}")
  expect date_with_crowd(picture, list) == date
  expect reasons_of(picture, list).any(text => text.contains("which line 1 of your list moves"))
}

test "a moved clock doesn't date a scan or an old print" {
  pictures = [taken("Scans/a.jpg", "2000-01-03"), taken("Gran 1952.jpg", "2000-01-03")]
  expect dates_with_crowd(pictures, moved) == ["2015 or earlier", "1952"]
}

test "it's the moved day that keeps a file out of a crowd" {
  list = "camera: PowerShot A70 = 3 January 2000 was 2 August 2009"
  expect copy_count(burst("", "2000-01-03"), list) == 0
  expect copy_count(burst("", "2000-01-03"), moved) == 7
}

// Returns the pictures under a heading, in order.
fn under(heading: Str, text: Str) -> List<Text> {
  rest = text.cut_text("\n{heading}\n").1 else panic("no such heading")
  lines = rest.cut_text("\n\n").0.lines()
  lines.filter(line => not line.starts_with("      ")).map(line => Text(line.trim()))
}

test "two cameras at one wedding come out in order" {
  text = printed([
    taken("Tom/a.jpg", "2004-06-14 11:00"),
    taken("Tom/b.jpg", "2004-06-14 09:00"),
    plain("Ann/cake 14 June 2004.jpg"),
    taken("Ann/z.jpg", "2004-06-14 10:00", "FinePix A303"),
  ])
  expect under("14 June 2004", text)
    == ["Tom/b.jpg", "Ann/z.jpg", "Tom/a.jpg", "Ann/cake 14 June 2004.jpg"]
  expect text.contains(
    "  FinePix A303: 1 picture, 14 June 2004\n  PowerShot A70: 2 pictures, 14 June 2004\n"
  )
}

test "a moved day counts, but ties and days that aren't used or don't fit keep their order" {
  pictures = [
    plain("a.jpg"),
    taken("b.jpg", "2003-02-02", "Other"),
    taken("c.jpg", "2004-02-02", "Other", has_exposure: false),
    taken("d.jpg", "2000-01-03 01:00"),
    taken("e.jpg", "2004-06-13 23:00", "Other"),
    taken("f.jpg", "2004-06-13 23:00", "Another"),
  ]
  list = pictures.map(picture => "{picture.path} = 2004\n").join("") + moved
  expect under("2004", printed(pictures, list))
    == ["e.jpg", "f.jpg", "d.jpg", "a.jpg", "b.jpg", "c.jpg"]
}
