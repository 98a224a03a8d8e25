// Decides whether the date inside a picture can be believed, and counts each camera's pictures.
import time
import unicode
import ./dates { Day, Span }
import ./exif { Exif }
import ./gather { Picture }
import ./file_paths

// Why the date inside a picture isn't used.
pub type Doubt = named_as_scan | no_exposure | old_print | wrong_clock

// What the owner's list says of a camera's clock.
pub data Correction { line: Int, fault: Fault }

pub type Fault = wrong | behind_by(days: Int)  // The days are negative if it was ahead.

pub data CameraDate { exif: Exif, correction: Correction? }

// Returns the day as her list moves it, unless that's off the calendar.
pub fn CameraDate.moved_day(self) -> Day? {
  :behind_by(days) = (try @correction).fault else return none
  Day.of(@exif.day + days)
}

// Returns none if the clock was wrong. One that's reset starts on a 1 January.
pub fn CameraDate.real_day(self, today: time.Date) -> Day? {
  claim every day: Day {
    (result == day)
      == (dates.year_of(day) >= 1990
        and day <= today.day_number() + 1
        and match @correction?.fault {
          none => day == @exif.day
            and (time.Date.from_day_number(day).month, time.Date.from_day_number(day).day) != (1, 1)
          some(:wrong) => false
          some(:behind_by(days)) => day == @exif.day + days
        })
  }

  is_reset = time.Date.from_day_number(@exif.day) is time.Date { month: 1, day: 1, .. }
  if @correction is none and is_reset { return none }
  day = if @correction is none { @exif.day } else { try @moved_day() }
  if dates.is_believable(day, today) { day } else { none }
}

// `days` runs from the first to the last that its clock showed.
pub data Camera { name: Text, picture_count: Int, days: Span }

// Returns the cameras in alphabetical order. What gives no exposure time is a scanner.
pub fn among(pictures: [Picture]) -> List<Camera> {
  var days = Map<Text, List<Span>>()
  for picture in pictures {
    if picture.inside is :dated(found) and found.has_exposure {
      days.get_or_insert(found.camera, []).push(dates.only(found.day))
    }
  }

  days
    .map((name, shown) => Camera { name, picture_count: shown.size, days: dates.hull(shown) })
    .sorted_by(camera => (key(camera.name), camera.name))
}

// Returns a camera's name as it's shown, but without its letter case.
pub fn key(name: Str) -> Text { unicode.name_key(file_paths.shown(name)) }
