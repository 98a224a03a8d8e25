// Decides what each file's time is worth, and finds the days on which files were copied.
import time
import zone { Zone }
import ./dates { Day, Span }
import ./gather { Picture }

// How many files make a crowd.
pub type CrowdSize = Int where it >= 2

pub const usual_crowd: CrowdSize = 5
pub const crowd_window = 5m

// Disks and cameras whose clocks were never set count from 1970 or 1980.
const earliest_real_day = time.Date { year: 1990, month: 1, day: 1 }.day_number()

pub type Kind =
  | lone        // This may be when the picture was taken.
  | copied      // It falls on a copying day.
  | saved_here  // It's when the file came to this disk.
  | wrong_clock

pub data Stamp { day: Day, kind: Kind }

// Returns the days on which the file's picture can have been taken. The extra day allows for one
// that was taken in another time zone.
pub fn Stamp.so_far(self) -> Span { Span { first: dates.no_start, last: @day + 1 } }

pub data Circumstances { local_zone: Zone, today: time.Date, crowd_size: CrowdSize = usual_crowd }

// Returns a stamp for each picture. A picture's entry in `named_days` is the one day that its own
// name gives, if there is one.
pub fn stamps(pictures: [Picture], named_days: [Day?], given: Circumstances) -> List<Stamp> {
  require named_days.size == pictures.size

  var found = pictures.map(picture => stamp_alone(picture, given))

  // Files that are stamped with the day in their names are a burst from a camera, not a copy.
  var suspects = List<(Moment, Day)>()
  for at, stamp in found {
    if stamp.kind is not :wrong_clock and named_days[at] != stamp.day {
      suspects.push((earliest_time(pictures[at]), stamp.day))
    }
  }

  mark_copying_days(
    edit found,
    copying_days(suspects.sorted_by(suspect => suspect.0), given.crowd_size),
  )
  found
}

// Editing a picture changes its modification time, but the file was here from its birth.
fn earliest_time(picture: Picture) -> Moment {
  if birth_here(picture) is some(birth) { min(birth, picture.modified) } else { picture.modified }
}

// Returns none if the file brought an older time with it. Some disks round times to 2 seconds.
fn birth_here(picture: Picture) -> Moment? {
  birth = try picture.created
  is_real = time.date(birth).day_number() >= earliest_real_day
  if is_real and birth <= picture.modified + 2s { birth } else { none }
}

fn stamp_alone(picture: Picture, given: Circumstances) -> Stamp {
  day = given.local_zone.to_local(earliest_time(picture)).date.day_number()
  if not earliest_real_day <= day <= given.today.day_number() + 1 {
    return Stamp { day, kind: :wrong_clock }
  }

  Stamp { day, kind: if birth_here(picture) is none { :lone } else { :saved_here } }
}

spec fn begins_crowd(files: [(Moment, Day)], start: Int, crowd_size: Int) -> Bool {
  0 <= start < start + crowd_size <= files.size
    and files[start + crowd_size - 1].0 - files[start].0 <= 5m
}

// Returns the days of the files that are in a crowd. `files` are in order of time.
fn copying_days(files: [(Moment, Day)], crowd_size: CrowdSize) -> Set<Day> {
  // No file in a crowd is missed.
  claim every start in 0..files.size {
    if begins_crowd(files, start, crowd_size) {
      every at in start..start + crowd_size { result.has(files[at].1) }
    }
  }

  var days = Set<Day>()
  var crowd_end = 0
  for at, (moment, day) in files {
    invariant every start in 0..at {
      if begins_crowd(files, start, crowd_size) {
        start + crowd_size <= crowd_end
          and every done in start..min(at, start + crowd_size) { days.has(files[done].1) }
      }
    }

    if crowd_size <= files.size - at and files[at + crowd_size - 1].0 - moment <= crowd_window {
      crowd_end = at + crowd_size
    }

    if at < crowd_end { days.add(day) }
  }

  days
}

// The whole day is discounted, since a large copy has pauses and stragglers.
fn mark_copying_days(edit found: List<Stamp>, days: Set<Day>) {
  for edit stamp in found {
    if days.has(stamp.day) { stamp.kind = :copied }
  }
}
