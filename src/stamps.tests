import ./samples { day, moment, today }

fn stamps_in(local_zone: Zone, pictures: [Picture], named_day: Day? = none) -> List<Stamp> {
  alone = pictures.map(picture => stamp_alone(picture, Circumstances { local_zone, today }))
  with_copying_days(pictures, alone, List.filled(pictures.size, named_day), usual_crowd)
}

fn kinds(times: [Moment], named_day: Day? = none) -> List<Kind> {
  pictures = times.map(modified => Picture { path: "a.jpg", modified })
  stamps_in(Zone.new_utc(), pictures, named_day).map(stamp => stamp.kind)
}

fn burst(start: Str, count: Size, apart: Duration) -> List<Moment> {
  List.filled_by(count, at => moment(start) + apart * at)
}

test "five files in five minutes are a crowd" {
  expect kinds(burst("2015-03-12 10:00", 5, 75s)).all(kind => kind is :copied)
  expect kinds(burst("2015-03-12 10:00", 50, 76s)).all(kind => kind is :lone)
  expect kinds(burst("2015-03-12 10:00", 4, 0s)).all(kind => kind is :lone)
}

test "a crowd spoils its whole day, and both days if it runs past midnight" {
  others = ["2015-03-11 23:00", "2015-03-12 08:00", "2015-03-13 20:00"].map(text => moment(text))
  expect kinds(others + burst("2015-03-12 23:59", 5, 30s)).first_items(3)
    == [:lone, :copied, :copied]
}

test "a burst whose names give the same day isn't a copy" {
  expect kinds(burst("2015-03-12 10:00", 9, 1s), day("2015-03-12")).all(kind => kind is :lone)
}

test "clocks that can't be right" {
  expect kinds([Moment.epoch(), moment("1980-01-01 00:00"), moment("2030-01-01 00:00")])
    .all(kind => kind is :wrong_clock)
}

test "a file that was edited here counts from its birth" {
  (early, late) = (moment("2009-06-14 12:00"), moment("2015-03-12 12:00"))
  pictures: List<Picture> = [
    Picture { path: "edited.jpg", modified: late, created: early },
    Picture { path: "moved.jpg", modified: early, created: late },
    Picture { path: "no birth.jpg", modified: late, created: Moment.epoch() },
  ]
  expect stamps_in(Zone.new_utc(), pictures) == [
    Stamp { day: day("2009-06-14"), kind: :saved_here },
    Stamp { day: day("2009-06-14"), kind: :lone },
    Stamp { day: day("2015-03-12"), kind: :lone },
  ]
}

test "days are local" {
  picture = Picture { path: "a.jpg", modified: moment("2009-06-14 20:00") }
  expect stamps_in(zone.parse_posix("JST-9") else panic("no zone"), [picture])[0].day
    == day("2009-06-15")
}
