// Surveys made-up pictures for tests, and reads back what each of them got.
import time
import zone { Zone }
import ./cameras
import ./entries { Entry }
import ./exif { Exif }
import ./family_list
import ./gather { Collection, Picture }
import ./reasons
import ./samples { moment, today }
import ./stamps { Circumstances }
import ./survey { Survey }
import ./wording

const copying_day = "2015-03-12"

// A list with an occasion inside another, one that took place twice, and a yearly one.
pub const family = """
  wedding = 1950
  Ruth's wedding = 12 June 1976
  Lake trip = July 1998
  Trip to the lake = August 2001
  Christmas = 25 December
  """

// A path may end with its file's day, as in "a.jpg@2009-06-14". Otherwise its clock was wrong.
pub fn pictures_at(paths: [Text]) -> List<Picture> {
  paths.map(described => {
    (path, day) = described.cut('@')
    Picture { path, modified: moment(day else "1970-01-01") }
  })
}

// This picture and the next were saved on the copying day.
pub fn plain(path: Str) -> Picture { Picture { path, modified: moment(copying_day) } }

pub fn taken(
  path: Str,
  when: Str,
  camera: Str = "PowerShot A70",
  has_exposure: Bool = true,
) -> Picture {
  day = time.date(moment(when)).day_number()
  ms_since_midnight = time.time_of_day(moment(when)).ms_since_midnight()
  Picture { ..plain(path), inside: :dated(Exif { camera, day, ms_since_midnight, has_exposure }) }
}

// Returns pictures that have no clues, and were all saved at noon on this day.
pub fn crowd(size: Size, day: Str = copying_day) -> List<Picture> {
  List.filled_by(size, at => Picture { path: "{"z".repeat(at + 1)}.png", modified: moment(day) })
}

pub fn surveyed(pictures: [Picture], list: Str = "", top_name: Str = "Pictures") -> Survey {
  paths = pictures.map(picture => picture.path)
  parsed = family_list.parse(list, paths, today, cameras.among(pictures))
  given = Circumstances { local_zone: Zone.new_utc(), today }
  survey.survey(Collection { top_name, pictures }, parsed, given)
}

// Returns the pictures' entries, in the order given.
fn entries_in(found: Survey, pictures: [Picture]) -> List<Entry> {
  pictures.map(picture => {
    found.entries.first_where(entry => entry.path == picture.path) else panic("it was lost")
  })
}

// Ends with "?" for a guess, and with "!" if a conflict is shown.
pub fn marked_date(entry: Entry) -> Text {
  var text = wording.readings_text(entry.estimate.readings)
  if entry.estimate.is_guess() { text.add("?") }
  if reasons.reasons(entry).any(reason => reason.is_conflict) { text.add("!") }
  text
}

pub fn reason_texts(entry: Entry) -> List<Text> {
  reasons.reasons(entry).map(reason => reason.text)
}

pub fn entries_of(paths: [Text], list: Str = "", top_name: Str = "Pictures") -> List<Entry> {
  pictures = pictures_at(paths)
  entries_in(surveyed(pictures, list, top_name), pictures)
}

pub fn dates_of(paths: [Text], list: Str = "", top_name: Str = "Pictures") -> List<Text> {
  entries_of(paths, list, top_name).map(marked_date)
}

pub fn date_alone(path: Str, list: Str = "") -> Text { dates_of([Text(path)], list)[0] }

// Surveys a picture that was one of a crowd of five on this day.
pub fn entry_if_copied(path: Str, list: Str = "", day: Str = copying_day) -> Entry {
  copied = pictures_at(["{path}@{day}"])
  entries_in(surveyed(copied + crowd(4, day), list), copied)[0]
}

pub fn date_if_copied(path: Str, list: Str = "", day: Str = copying_day) -> Text {
  marked_date(entry_if_copied(path, list, day))
}

// Surveys the pictures beside five others, which make the copying day by themselves.
pub fn entries_with_crowd(pictures: [Picture], list: Str = "") -> List<Entry> {
  entries_in(surveyed(pictures + crowd(5), list), pictures)
}

pub fn dates_with_crowd(pictures: [Picture], list: Str = "") -> List<Text> {
  entries_with_crowd(pictures, list).map(marked_date)
}

pub fn date_with_crowd(picture: Picture, list: Str = "") -> Text {
  dates_with_crowd([picture], list)[0]
}
