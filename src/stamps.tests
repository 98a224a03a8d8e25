import ./sample_surveys { date_alone, date_if_copied, entries_of, family }
import ./samples { day, moment, today }

fn stamps_in(local_zone: Zone, pictures: [Picture], own_day: Day? = none) -> List<Stamp> {
  alone = pictures.map(picture => stamp_alone(picture, Circumstances { local_zone, today }))
  with_copying_days(pictures, alone, List.filled(pictures.size, own_day), usual_crowd)
}

fn kinds(times: [Moment], own_day: Day? = none) -> List<Kind> {
  pictures = times.map(modified => Picture { path: "a.jpg", modified })
  stamps_in(Zone.new_utc(), pictures, own_day).map(stamp => stamp.kind)
}

fn burst(start: Str, count: Size, apart: Duration) -> List<Moment> {
  List.filled_by(count, at => moment(start) + apart * at)
}

test "five files in five minutes are a crowd" {
  expect kinds(burst("2015-03-12 10:00", 5, 75s)).all(kind => kind is :copied)
  expect kinds(burst("2015-03-12 10:00", 50, 76s)).all(kind => kind is :lone)
  expect kinds(burst("2015-03-12 10:00", 4, 0s)).all(kind => kind is :lone)
}

test "a crowd spoils its whole day, and both days if it runs past midnight" {
  others = ["2015-03-11 23:00", "2015-03-12 08:00", "2015-03-13 20:00"].map(text => moment(text))
  expect kinds(others + burst("2015-03-12 23:59", 5, 30s)).first_items(3)
    == [:lone, :copied, :copied]
}

test "a burst whose names give the same day isn't a copy" {
  expect kinds(burst("2015-03-12 10:00", 9, 1s), day("2015-03-12")).all(kind => kind is :lone)
}

test "clocks that can't be right" {
  expect kinds([Moment.epoch(), moment("1980-01-01 00:00"), moment("2030-01-01 00:00")])
    .all(kind => kind is :wrong_clock)
}

test "a file that was edited here counts from its birth" {
  (early, late) = (moment("2009-06-14 12:00"), moment("2015-03-12 12:00"))
  pictures: List<Picture> = [
    Picture { path: "edited.jpg", modified: late, created: early },
    Picture { path: "moved.jpg", modified: early, created: late },
    Picture { path: "no birth.jpg", modified: late, created: Moment.epoch() },
  ]
  expect stamps_in(Zone.new_utc(), pictures) == [
    Stamp { day: day("2009-06-14"), kind: :saved_here },
    Stamp { day: day("2009-06-14"), kind: :lone },
    Stamp { day: day("2015-03-12"), kind: :lone },
  ]
}

test "days are local" {
  picture = Picture { path: "a.jpg", modified: moment("2009-06-14 20:00") }
  expect stamps_in(zone.parse_posix("JST-9") else panic("no zone"), [picture])[0].day
    == day("2009-06-15")
}

test "a lone file time dates a picture that has nothing else" {
  expect date_alone("a.jpg@2009-06-14") == "14 June 2009?"
  expect date_alone(each("Scans/a.jpg@2009-06-14", "Backup 2009/a.jpg@2009-06-14"))
    == "2009 or earlier"
  expect date_alone("Christmas.jpg@2009-12-25", family) == "25 December 2009?"
  expect date_alone("Christmas.jpg@2009-06-14", family) == "2009 or earlier"
}

test "a file time never turns a year into a day" {
  expect date_alone(each("2009/a.jpg@2009-06-14", "2009/a.jpg@2009-01-01", "2009/a.jpg@2015-01-01"))
    == "2009"
  expect date_if_copied("2009/a.jpg", day: each("2008-12-31", "2009-01-01", "2009-06-14")) == "2009"
  expect date_if_copied("2010s/a.jpg") == "2010 to 2015"
}

test "a copying day only says how late a picture can be" {
  expect date_if_copied("a.jpg") == "2015 or earlier"
  expect date_if_copied("2015-03-12/a.jpg") == "12 March 2015?"
  expect date_if_copied("03-04-2005.jpg", day: "2005-04-03") == "4 March 2005 or 3 April 2005"
  expect date_if_copied("03-04-2005.jpg", day: "2005-03-20") == "4 March 2005"
}

test "a camera's burst isn't a copy, but files that are named for another day are" {
  for (named, kind) in [("20150312", Kind.lone), ("20150311", :copied)] {
    paths = List.filled_by(5, at => "IMG_{named}_WA000{at}.jpg@2015-03-12")
    expect entries_of(paths).all(entry => entry.stamp.kind == kind)
  }
}

test "a file time can settle two readings, or conflict with a name" {
  expect date_alone("03-04-2005.jpg@2005-04-03") == "3 April 2005?"
  expect date_alone("03-04-2005.jpg@2005-04-09") == "4 March 2005 or 3 April 2005"
  expect date_alone("2019.jpg@2015-03-12") == "2019?!"
  expect date_alone("2015-03-13.jpg@2015-03-12") == "13 March 2015"
}
