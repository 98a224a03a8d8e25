import ./reasons
import ./wording

const today = time.Date { year: 2027, month: 1, day: 7 }

fn surveyed(paths: [Str], list: Str = "") -> Survey {
  pictures = paths.map(path => Picture { path, modified: Moment.epoch() })
  parsed = family_list.parse(list, pictures.map(picture => picture.path), today.year)
  survey(Collection { top_name: "Pictures", pictures }, parsed, today)
}

fn Survey.entry(self, path: Str) -> Entry {
  @entries.first_where(entry => entry.picture.path == path) else panic("no such picture")
}

// Ends with "?" for a guess, and with "!" if a conflict is shown.
fn Survey.date(self, path: Str) -> Text {
  entry = @entry(path)
  var text = wording.readings_text(entry.estimate.readings)
  if entry.estimate.is_guess() { text.add("?") }
  if reasons.reasons(entry).any(reason => reason.is_conflict) { text.add("!") }
  text
}

fn date_alone(path: Str, list: Str = "") -> Text { surveyed([path], list).date(path) }

test "folders date their pictures, and the nearest name counts most" {
  expect date_alone("1970s/Summer 1974/a.jpg") == "1974"
  expect date_alone("March 2005/03-04-2005.jpg") == "4 March 2005"
  expect date_alone("2005/03-04-2005.jpg") == "4 March 2005 or 3 April 2005"
  expect date_alone("2003/beach 1998.jpg") == "1998?!"
  expect date_alone("2003/1998/beach.jpg") == "1998?!"
  expect date_alone("Backup 2015/1998/beach.jpg") == "1998"
}

test "a date may be spread over folders" {
  expect date_alone(each("1998/06/a.jpg", "1998/June/a.jpg", "1998/06/77/a.jpg")) == "June 1998"
  expect date_alone("1998/06/14/a.jpg") == "14 June 1998"
  expect date_alone(each("1998/99/a.jpg", "1998/6/a.jpg", "1998/03-04/a.jpg")) == "1998"
}

test "the top folder's name is a clue" {
  pictures: List<Picture> = [Picture { path: "06/a.jpg", modified: Moment.epoch() }]
  expect survey(Collection { top_name: "1998", pictures }, FamilyList {}, today).date("06/a.jpg")
    == "June 1998"
}

test "her date wins, and what disagrees is still shown" {
  expect date_alone("2003/1998-06-14.jpg", "1998-06-14.jpg = 1974") == "1974!"
  expect date_alone("1998-06-14.jpg", "1998-06-14.jpg = 1998") == "1998"
  expect date_alone("April 2005/a.jpg", "a.jpg = 3/4/2005") == "3 April 2005"
}

const family = """
  wedding = 1950
  Ruth's wedding = 12 June 1976
  Lake trip = July 1998
  Trip to the lake = August 2001
  Christmas = 25 December
  """

test "an occasion dates the pictures and folders that name it" {
  expect date_alone(each("ruth wedding 3.jpg", "Ruths Wedding/wedding cake.jpg"), family)
    == "12 June 1976"
  expect date_alone("Ruth wedding 1975.jpg", family) == "12 June 1976?!"
  expect date_alone("Ruth.jpg", family) == "no date"
  expect date_alone("lake trip.jpg", family) == "July 1998 or August 2001"
  expect date_alone("2001/lake trip.jpg", family) == "August 2001"
  expect surveyed(["lake trip.jpg"], family).unseen_occasions
    == ["wedding", "Ruth's wedding", "Christmas"]
}

test "a yearly occasion needs a year from somewhere else" {
  expect date_alone("1998/Christmas.jpg", family) == "25 December 1998?"
  expect date_alone("1970s/Christmas.jpg", family) == "25 December, in a year from 1970 to 1979?"
  expect date_alone("Christmas 1998-12-24.jpg", family) == "24 December 1998?!"
  expect date_alone("Christmas.jpg", family) == "no date"
}
