// These tests survey pictures whose names or folders may mention an occasion in her list.
import random
import ./reasons
import ./sample_surveys {
  date_alone, date_if_copied, dates_of, entries_of, entry_if_copied, family, marked_date,
  pictures_at, reason_texts, surveyed,
}
import ./wording

test "an occasion dates the pictures and folders that name it" {
  expect date_alone(each("ruth wedding 3.jpg", "Ruths Wedding/wedding cake.jpg"), family)
    == "12 June 1976"
  expect date_alone("Ruth wedding 1975.jpg", family) == "12 June 1976?!"
  expect date_alone("Ruth.jpg", family) == "no date"
  expect date_alone("lake trip.jpg", family) == "July 1998 or August 2001"
  expect date_alone("2001/lake trip.jpg", family) == "August 2001"
  expect surveyed(pictures_at(["lake trip.jpg"]), family).unseen_occasions
    == ["wedding", "Ruth's wedding", "Christmas"]
}

test "a yearly occasion needs a year from somewhere else" {
  expect date_alone("1998/Christmas.jpg", family) == "25 December 1998?"
  expect date_alone("1970s/Christmas.jpg", family) == "25 December, in a year from 1970 to 1979?"
  expect date_alone("Christmas 1998-12-24.jpg", family) == "24 December 1998?!"
  expect date_alone("Christmas.jpg", family) == "no date"
}

test "without one, a reason says so" {
  entry = entry_if_copied("Christmas.jpg", "Christmas = 25 December")
  expect marked_date(entry) == "2015 or earlier"
  expect reason_texts(entry).has("It looks like Christmas, but nothing says which year.")
}

test "a yearly occasion that runs into January also begins in this year" {
  list = "Holidays = 20 December to 5 January"
  expect date_alone("2026/holidays.jpg", list)
    == "1 January 2026 to 5 January 2026 or 20 December 2026 to 31 December 2026?"
  expect date_alone("December 2027/holidays.jpg", list) == "20 December 2027 to 31 December 2027?"
}

const her_list = """
  Ruth's wedding = 12 June 1976
  Tom's birthday = 3 May
  Christmas = 25 December

  """

const bobs_wedding = "Bob's wedding = 4 September 1982\n"

const ruth_as_guest: [Str] = [
  "Ruth at Bob's wedding.jpg",
  "Bob's wedding - Ruth.jpg",
  "Ruth at Bob's wedding/cake.jpg",
]

test "a guest isn't given the date of her own occasion" {
  path = each(ruth_as_guest)
  expect date_if_copied(path, her_list) == "2015 or earlier"
  expect surveyed(pictures_at([Text(path)]), her_list).unseen_occasions.has("Ruth's wedding")
  expect date_if_copied("Tom at Ann's birthday 1991.jpg", her_list) == "1991"
}

test "a guest is given the date of her host's occasion" {
  list = each(her_list + bobs_wedding, bobs_wedding + her_list)
  expect date_if_copied(each(ruth_as_guest), list) == "4 September 1982"
  expect date_if_copied("Bob at Ruth's wedding.jpg", list) == "12 June 1976"
}

test "only little words and numbers may come between an occasion's words" {
  expect date_if_copied("Tom's 5th birthday 1985.jpg", her_list) == "3 May 1985?"
  expect date_if_copied(
    each("RuthsWedding.jpg", "Ruth's wedding/cake.jpg", "Ruth - the 1976 wedding.jpg"),
    her_list,
  ) == "12 June 1976"
  expect date_if_copied(each("Ruth and Tom's wedding.jpg", "Ruth 21 St wedding.jpg"), her_list)
    == "2015 or earlier"
  expect date_if_copied(
    "Ruth and Tom's wedding.jpg",
    her_list + "Ruth and Tom's wedding = 12 June 1976",
  ) == "12 June 1976"
}

test "X of Y and X to Y also count as Y X" {
  list = her_list + "Lake trip = July 1998\nVisit to Rome = 2003"
  expect date_if_copied("the wedding of Ruth.jpg", list) == "12 June 1976"
  expect date_if_copied("trip to the lake.jpg", list) == "July 1998"
  expect date_if_copied("Rome visit.jpg", list) == "2003"
}

test "an occasion that's listed twice is mentioned in either line's order" {
  list = "Lake trip = July 1998\nTrip, lake = August 2001"
  expect date_if_copied(each("lake trip.jpg", "trip lake.jpg"), list) == "July 1998 or August 2001"
}

test "an anniversary, or a time before or after, isn't the occasion itself" {
  anniversary = each(
    "Ruth's wedding anniversary 2001.jpg",
    "25th anniversary of Ruth's wedding 2001.jpg",
    "Ruth's wedding, 25th anniversary 2001/cake.jpg",
  )

  expect date_if_copied(anniversary, her_list) == "2001"
  expect date_if_copied("before Ruth's wedding.jpg", her_list) == "2015 or earlier"
}

test "Christmas Eve isn't Christmas, but can be an occasion of its own" {
  expect date_if_copied("Christmas Eve 1990.jpg", her_list) == "1990"

  list = her_list + "Christmas Eve = 24 December"
  expect date_if_copied(each("Christmas Eve 1990.jpg", "the eve of Christmas 1990.jpg"), list)
    == "24 December 1990?"
  expect date_if_copied("day before Christmas Eve 1990.jpg", list) == "1990"
}

test "Mrs Smith's funeral isn't Mr Smith's" {
  his = "Mr Smith's funeral = 3 March 1981\n"
  both = his + "Mrs Smith's funeral = 9 October 1994"
  expect date_if_copied("Mrs Smith's funeral.jpg", his) == "2015 or earlier"
  expect date_if_copied("Mrs Smith's funeral.jpg", both) == "9 October 1994"
  expect date_if_copied("Mr Smiths funeral.jpg", each(his, both)) == "3 March 1981"
}

test "only a picture that mentions an occasion passes its date to its neighbors" {
  expect dates_of(["IMG_1 Ruth's wedding.jpg", "IMG_2.jpg"], her_list)[1]
    == "12 June 1976 or later?"
  expect dates_of(["IMG_1 Ruth at Bob's wedding.jpg", "IMG_2.jpg"], her_list)[1] == "no date"
}

// Returns the occasions that a picture's reasons say it may not be.
fn doubts_of(path: Str, list: Str) -> List<Text> {
  reason_texts(entry_if_copied(path, list)).filter_map(text => {
    rest = try text.strip_prefix("It may not be ")
    Text(try rest.strip_suffix(" itself, so that date isn't used."))
  })
}

test "she's told when a name has an occasion's words but doesn't mention it" {
  expect doubts_of(each(ruth_as_guest), her_list) == ["Ruth's wedding"]
  expect doubts_of("Tom at Ann's birthday 1991.jpg", her_list) == ["Tom's birthday"]
  expect doubts_of("Christmas Eve 1990.jpg", her_list) == ["Christmas"]

  path = each(
    "Ruth's wedding anniversary 2001.jpg",
    "25th anniversary of Ruth's wedding 2001.jpg",
    "before Ruth's wedding.jpg",
    "Ruth and Tom's wedding.jpg",
  )

  expect doubts_of(path, her_list) == ["Ruth's wedding"]
}

test "she's told once for each occasion whose words are all in one name" {
  expect doubts_of("Christmas Eve/before Ruth's wedding/wedding - Ruth.jpg", her_list)
    == ["Ruth's wedding", "Christmas"]
  expect doubts_of("lake before the trip.jpg", family) == ["Lake trip"]
  expect doubts_of("Ruth/wedding.jpg", her_list).is_empty()
}

test "she isn't told about a picture that's matched to an occasion" {
  list = each(her_list + bobs_wedding, bobs_wedding + her_list)
  expect doubts_of(each(ruth_as_guest), list).is_empty()
  expect doubts_of("Bob at Ruth's wedding.jpg", list).is_empty()
  expect doubts_of("Christmas Eve 1990.jpg", her_list + "Christmas Eve = 24 December").is_empty()
}

test "a folder's mention counts, whatever the picture's own name has" {
  path = "Ruth's wedding/Ruth cuts the wedding cake.jpg"
  expect date_if_copied(path, her_list) == "12 June 1976" and doubts_of(path, her_list).is_empty()
}

test "a day that's listed twice is said once" {
  entry = entries_of(["fair 2001.jpg@2015-03-12"], "fair = 3 May\nfair = 3 May")[0]
  expect marked_date(entry) == "3 May 2001?"
  expect reason_texts(entry).last()
    == "Its name mentions fair, which your list puts at 3 May each year."
}

test "each of an occasion's days is said once, as she first wrote it" (lines: List<(u8, Bool)>) {
  var list = "", said = Map<Int, Text>()
  for (number, is_day_first) in lines.first_items(6) {
    day = Int(number) % 3 + 1
    date = if is_day_first { "{day} May" } else { "May {day}" }
    list.add("fair = {date}\n")
    if not said.has(day) { said[day] = date }
  }

  if said.is_empty() { return }
  expect reason_texts(entries_of(["fair 2001.jpg@2015-03-12"], list)[0]).last()
    == "Its name mentions fair, which your list puts at {said.values().join(" or ")} each year."
}

// The rest of this file surveys every short caption that an occasion's words can make.

// A line of her list, and every way to mention it, worked out by hand. A > stands for "of" or "to".
data Line { name: Text, spellings: List<Text> }

const sample_lines: List<Line> = [
  Line { name: "Ruth", spellings: ["Ruth"] },
  Line { name: "Rome trip", spellings: ["Rome trip", "trip >Rome"] },
  Line { name: "Trip to Rome", spellings: ["trip Rome", "Rome trip"] },
  Line {
    name: "Ruth's trip to Rome",
    spellings: [
      "Ruth trip Rome", "Ruth Rome trip", "Rome Ruth trip",
      "trip >Ruth Rome", "trip Rome >Ruth", "Rome trip >Ruth",
    ],
  },
]

// A * stands for a word that points to another day.
const vocabulary: List<Text> = ["Ruth", "trip", "Rome", "Bob", "*"]

// Returns each row of up to four words, with and without a > between each two.
fn all_captions() -> List<List<Text>> {
  var longest: List<List<Text>> = vocabulary.map(word => [word])
  var all = copy longest
  endings = vocabulary + vocabulary.map(word => ">{word}")
  for _ in 2..=4 {
    longest = longest.flat_map(caption => endings.map(ending => caption + [ending]))
    all.extend(longest)
  }

  all
}

fn Line.is_meant_by(self, caption: [Text]) -> Bool {
  @spellings.any(spelling => {
    wanted = spelling.words().list()
    any start in 0..caption.size - wanted.size + 1 {
      not [start - 1, start + wanted.size].any(
        at => caption.get(at) is some(word) and word.ends_with("*")
      ) and every at in 0..wanted.size { caption[start + at].ends_with(wanted[at]) }
    }
  })
}

// Writes a caption out as a person might, with what may come between its words.
fn written(caption: [Text], edit rng: random.Rng) -> Text {
  var name = ""
  for word in caption {
    name.add(
      one_of(["", " ", "_", " - ", ", ", " and ", " at the ", " in 1991 ", " 22nd "], edit rng)
    )
    if word.starts_with(">") {
      name.add(one_of([" of", " to", " OF THE", " to the 5th"], edit rng))
    }

    other_day = one_of(["anniversary", "Eve", "before", "AFTER"], edit rng)
    name.add(" {word.trim_prefix(">").replace("*", other_day)}{one_of(["", "s", "'s"], edit rng)}")
  }

  name
}

fn one_of(choices: [Str], edit rng: random.Rng) -> Text { choices[rng.below(choices.size)] }

test "a picture of a known year gets an occasion's day exactly when the occasion is mentioned" {
  line = each(sample_lines)
  date = each("3 May 1991", "3 May")
  var rng = random.new(1), by_path = Map<Text, List<Text>>()
  for caption in all_captions() {
    name = written(caption, edit rng)
    by_path[name + one_of([".jpg", "/cake.jpg", "/more/cake.jpg"], edit rng)] = caption
  }

  // The top folder gives every picture the year 1991, and the file times say nothing.
  found = surveyed(pictures_at(by_path.keys()), "{line.name} = {date}", top_name: "1991")
  for entry in found.entries {
    caption = by_path.get(entry.path) else panic("no such picture")
    expected = if line.is_meant_by(caption) { "3 May 1991" } else { "1991" }
    expect "{entry.path}: {wording.readings_text(entry.estimate.readings)}"
      == "{entry.path}: {expected}"
    expect not reasons.reasons(entry).any(reason => reason.is_conflict)

    // If its words are all there but its date isn't used, she's told so once.
    has_words = line.spellings[0].words().all(wanted => caption.any(word => word.ends_with(wanted)))
    doubts =
      reasons.reasons(entry).count(reason => reason.text.starts_with("It may not be {line.name} "))
    expect doubts == if has_words and not line.is_meant_by(caption) { 1 } else { 0 }
  }
}
