// Decides whether the date inside a picture can be believed.
import time
import ./dates { Day }
import ./exif { Exif }

// Why the date inside a picture isn't used.
pub type Doubt = named_as_scan | no_exposure | old_print | wrong_clock

pub data CameraDate { exif: Exif }

// Returns none if the clock was wrong. One that's reset starts on a 1 January.
pub fn CameraDate.real_day(self, today: time.Date) -> Day? {
  is_reset = time.Date.from_day_number(@exif.day) is time.Date { month: 1, day: 1, .. }
  if not is_reset and dates.is_believable(@exif.day, today) { @exif.day } else { none }
}
