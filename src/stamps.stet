// Decides what each file's time is worth, and finds the days on which files were copied.
part proofs/stamps

import time
import zone { Zone }
import ./dates { Day, Span, earliest_real_day }
import ./gather { Picture }

// How many files make a crowd.
pub type CrowdSize = Int where it >= 2

pub const usual_crowd: CrowdSize = 5
pub const crowd_window = 5m

pub type Kind =
  | lone        // This may be when the picture was taken.
  | copied      // It falls on a copying day.
  | saved_here  // It's when the file came to this disk.
  | wrong_clock

pub data Stamp { day: Day, kind: Kind }

// Returns the days on which the file's picture can have been taken. The extra day allows for one
// that was taken in another time zone.
pub fn Stamp.so_far(self) -> Span { Span { first: dates.no_start, last: @day + 1 } }

pub data Circumstances { local_zone: Zone, today: time.Date, crowd_size: CrowdSize = usual_crowd }

// Returns the pictures' stamps, with those on copying days marked. A picture's entry in
// `own_days` is a day that its own name or its camera gives, if there is one.
pub fn with_copying_days(
  pictures: [Picture],
  alone: [Stamp],
  own_days: [Day?],
  crowd_size: CrowdSize,
) -> List<Stamp> {
  require alone.size == pictures.size, own_days.size == pictures.size
  require alone.all(stamp => stamp.kind is not :copied)
  claim result.size == pictures.size

  // A file is taken for a copy exactly when some crowd has a file of the same day, unless its own
  // clock was wrong.
  claim every stamp in result {
    (stamp.kind is :copied)
      == (stamp.kind is not :wrong_clock
        and is_copying_day(
          suspects_among(pictures, own_days, result, result.size),
          stamp.day,
          crowd_size,
        ))
  }

  // Nothing else about a stamp depends on the other files.
  claim every at, stamp in result {
    stamp.day == alone[at].day
      and (stamp.kind == alone[at].kind or stamp.kind is :copied)
      and (stamp.kind is :wrong_clock) == (alone[at].kind is :wrong_clock)
  }

  var found = copy alone

  // Files that are stamped with their own day are a burst from a camera, not a copy.
  var suspects = List<(Moment, Day)>()
  for at, stamp in found {
    invariant suspects == suspects_among(pictures, own_days, found, at)

    if stamp.kind is not :wrong_clock and own_days[at] != stamp.day {
      suspects.push((earliest_time(pictures[at]), stamp.day))
    }
  }

  mark_copying_days(edit found, copying_days(suspects, crowd_size))
  found
}

// The time and the day of each of the first `count` files that could be part of a copy.
spec fn suspects_among(
  pictures: [Picture],
  own_days: [Day?],
  found: [Stamp],
  count: Int,
) -> List<(Moment, Day)> {
  decreases count
  claim every file in result {
    any stamp in found { stamp.day == file.1 and stamp.kind is not :wrong_clock }
  }

  at = count - 1
  if not 0 <= at < min(pictures.size, min(own_days.size, found.size)) { return [] }
  before = suspects_among(pictures, own_days, found, at)
  if found[at].kind is :wrong_clock or own_days[at] == found[at].day { return before }
  before + [(saved_at(pictures[at]), found[at].day)]
}

// The earlier of a file's birth and its last change. A birth before 1990 is from a wrong clock.
spec fn saved_at(picture: Picture) -> Moment {
  birth = picture.created else return picture.modified
  if time.date(birth).year >= 1990 and birth < picture.modified { birth } else { picture.modified }
}

// Says whether a file was saved in the five minutes that begin with `first`.
spec fn is_soon_after(first: (Moment, Day), file: (Moment, Day)) -> Bool {
  first.0 <= file.0 and file.0 - first.0 <= 5m
}

// Says whether some five minutes hold a crowd, and a file of this day. The files are in any order.
spec fn is_copying_day(files: [(Moment, Day)], day: Int, crowd_size: Int) -> Bool {
  any first in files {
    files.count(file => is_soon_after(first, file)) >= crowd_size
      and any file in files { is_soon_after(first, file) and file.1 == day }
  }
}

// Editing a picture changes its modification time, but the file was here from its birth.
fn earliest_time(picture: Picture) -> Moment {
  claim result == saved_at(picture)

  if birth_here(picture) is some(birth) { min(birth, picture.modified) } else { picture.modified }
}

// Returns none if the file brought an older time with it. Some disks round times to 2 seconds.
fn birth_here(picture: Picture) -> Moment? {
  birth = try picture.created
  is_real = time.date(birth).day_number() >= earliest_real_day
  if is_real and birth <= picture.modified + 2s { birth } else { none }
}

pub fn stamp_alone(picture: Picture, given: Circumstances) -> Stamp {
  claim result.day == given.local_zone.to_local(saved_at(picture)).date.day_number()
  claim result.kind is not :copied
  claim (result.kind is :wrong_clock)
    == (dates.year_of(result.day) < 1990 or result.day > given.today.day_number() + 1)

  // The time at which a file came to this disk is never taken for its picture's.
  claim if result.kind is not :wrong_clock {
    (result.kind is :saved_here)
      == (picture.created is some(birth)
        and time.date(birth).year >= 1990
        and birth <= picture.modified + 2s)
  }

  day = given.local_zone.to_local(earliest_time(picture)).date.day_number()
  if not dates.is_believable(day, given.today) { return Stamp { day, kind: :wrong_clock } }
  Stamp { day, kind: if birth_here(picture) is none { :lone } else { :saved_here } }
}

spec fn begins_crowd(files: [(Moment, Day)], start: Int, crowd_size: Int) -> Bool {
  0 <= start < start + crowd_size <= files.size
    and files[start + crowd_size - 1].0 - files[start].0 <= 5m
}

fn copying_days(files: [(Moment, Day)], crowd_size: CrowdSize) -> Set<Day> {
  claim every day: Day { result.has(day) == is_copying_day(files, day, crowd_size) }

  in_order = files.sorted_by(file => file.0)
  days = crowded_days(in_order, crowd_size)
  prove every day: Day { days.has(day) == is_copying_day(files, day, crowd_size) } by {
    crowds_are_neighbors(in_order, day, crowd_size)
  }

  days
}

spec fn has_crowd_on(files: [(Moment, Day)], day: Int, crowd_size: Int) -> Bool {
  any start in 0..files.size {
    begins_crowd(files, start, crowd_size)
      and any at in start..start + crowd_size { files[at].1 == day }
  }
}

// Returns the days of the files that are in a crowd. `files` are in order of time.
fn crowded_days(files: [(Moment, Day)], crowd_size: CrowdSize) -> Set<Day> {
  // No file in a crowd is missed.
  claim every start in 0..files.size {
    if begins_crowd(files, start, crowd_size) {
      every at in start..start + crowd_size { result.has(files[at].1) }
    }
  }

  // No day is added without one.
  claim every day in result { has_crowd_on(files, day, crowd_size) }

  var days = Set<Day>()
  var crowd_end = 0
  for at, (moment, day) in files {
    invariant every start in 0..at {
      if begins_crowd(files, start, crowd_size) {
        start + crowd_size <= crowd_end
          and every done in start..min(at, start + crowd_size) { days.has(files[done].1) }
      }
    }

    invariant crowd_end == 0
      or (begins_crowd(files, crowd_end - crowd_size, crowd_size) and crowd_end - crowd_size < at)

    if crowd_size <= files.size - at and files[at + crowd_size - 1].0 - moment <= crowd_window {
      crowd_end = at + crowd_size
    }

    if at < crowd_end { days.add(day) }
  }

  days
}

// The whole day is discounted, since a large copy has pauses and stragglers.
fn mark_copying_days(edit found: List<Stamp>, days: Set<Day>) {
  claim found.size == (old found).size
  claim every at, before in old found {
    found[at]
      == if days.has(before.day) and before.kind is not :wrong_clock {
        Stamp { ..before, kind: :copied }
      } else {
        before
      }
  }

  for edit stamp in found {
    if days.has(stamp.day) and stamp.kind is not :wrong_clock { stamp.kind = :copied }
  }
}
