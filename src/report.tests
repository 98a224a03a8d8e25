// These tests survey made-up histories, and compare the report with what really happened.
import time
import ./dates
import ./histories { FileTime, History, Naming, Shot, Sketch, World, Writing }
import ./labels
import ./phrases
import ./samples { today }

fn expect_the_truth(history: History) {
  world = World.new(history)
  found = world.survey()
  text = report(found, [])
  expect text.contains(" 0 with conflicting clues")
  printed = read_report(text)
  for entry in found.entries {
    expect not heading(entry).contains("12 March 2026")
    real_day = world.real_days.get(entry.path) else continue
    expect entry.estimate.readings.any(span => span.has(real_day))
    expect printed.get(entry.path) is some(picture) and picture.has(real_day)
  }
}

test "true clues never conflict, and the real day is always in the range" (history: History) {
  expect_the_truth(history)
}

test "nor do they in one long run, under any folder" (shots: List<Shot>, roll: Naming) {
  expect_the_truth(History { shots: shots.map(shot => Shot { ..shot, is_numbered: true }), roll })
}

test "nor where few pictures have dates of their own" (sketches: List<Sketch>, roll: Naming) {
  for naming in [roll, :plain(:nothing)] { expect_the_truth(History.sketched(sketches, naming)) }
}

test "however wrong the other clues are, her date wins and each picture is listed once" (
  history: History,
  lie: u8,
) {
  world = World.new(history, Int(lie) * 3)
  found = world.survey()
  lines = report(found, []).lines().map(line => Text(line))
  for picture in world.pictures { expect lines.count(line => line == "  {picture.path}") == 1 }
  for at, shot in history.shots.first_items(20) {
    path = world.pictures[at].path
    entry = found.entries.first_where(other => other.path == path) else panic("it was lost")
    date = time.Date.from_day_number(world.real_days.get(path) else panic("no real day"))
    if shot.told is :year { expect heading(entry) == "{date.year}" }
    if shot.told is :iso {
      expect entry.estimate.readings == [dates.only(date.day_number())]
    }
  }
}

// Returns a naming of the same kind that gives no more than this.
fn blurred(naming: Naming, writing: Writing) -> Naming {
  if naming is :plain(_) { :plain(writing) } else { :occasion(writing) }
}

fn decade_at_most(naming: Naming) -> Naming {
  if naming is :plain(:decade) | :occasion(:decade) { naming } else { :plain(:nothing) }
}

test "pictures that are known only by their years get no month or day" (history: History, lie: u8) {
  shots = history.shots.map(shot => Shot {
    ..shot,
    name: if shot.name is :plain(:nothing) and shot.file_time is not :real {
      shot.name
    } else {
      blurred(shot.name, :year)
    },
    folder: decade_at_most(shot.folder),
    told: if shot.told is :year { :year } else { :nothing },
    device: if shot.device is :camera { :nothing } else { shot.device },
  })

  roll = if history.roll is :plain(:nothing) { history.roll } else { blurred(history.roll, :year) }
  found = World.new(History { shots, roll }, Int(lie) * 3).survey()
  for entry in found.entries {
    expect not wording.month_names.any(month => heading(entry).contains(month))
  }

  sheet = labels.sheet(found.entries, today)
  expect not wording.month_names.any(month => sheet.contains(month))
}

// What she reads of one picture.
data Printed { heading: Text, is_marked: Bool = false, is_listed_as_conflict: Bool = false }

// Reads the heading as she would, and says whether it allows this day.
fn Printed.has(self, day: dates.Day) -> Bool {
  date = @heading.trim_suffix(" (probably)")
  if date == "no date" { return true }
  if date.cut_text(", in a year from ") is (each_year, some(years)) {
    return spans_of(years).any(span => span.has(day))
      and spans_of("{each_year} {dates.year_of(day)}").any(span => span.has(day))
  }

  parts = date.replace(" or earlier", "<").replace(" or later", ">")
  parts.split_text(" or ").any(part => spans_of(part).any(span => span.has(day)))
}

fn spans_of(text: Str) -> List<dates.Span> {
  if text.strip_suffix("<") is some(end) { return spans_of("before {end}") }
  if text.strip_suffix(">") is some(start) { return spans_of("after {start}") }
  phrases.read_whole(text, 9999) else panic("{text} is no date")
}

fn read_report(text: Str) -> Map<Text, Printed> {
  var pictures = Map<Text, Printed>(), section = "", title = ""
  var sharing = List<Text>(), is_after_reason = false
  for line in text.lines() {
    if line.starts_with("== ") {
      section = line
    } else if section.starts_with("== CONFLICTING") and not line.is_empty() {
      edit picture = pictures.get(line.trim().cut_text(", under ").0) else panic("not above")
      picture.is_listed_as_conflict = true
    } else if section is not "== TIMELINE ==" | "== NOT YET PLACED ==" {
      continue
    } else if line.starts_with("      ") {
      for path in sharing {
        edit picture = pictures.get(path) else panic("not above")
        if line.starts_with("      ! ") { picture.is_marked = true }
      }

      is_after_reason = true
    } else if line.starts_with("  ") {
      if replace(edit is_after_reason, false) { sharing.clear() }
      sharing.push(line.trim())
      pictures[line.trim()] = Printed { heading: title }
    } else {
      title = line
      sharing.clear()
    }
  }

  pictures
}

fn expect_disagreements_shown(world: World) {
  printed = read_report(report(world.survey(), []))
  expect printed.all((_, picture) => picture.is_marked == picture.is_listed_as_conflict)
  marked =
    Set.of(printed.filter_map((path, picture) => if picture.is_marked { path } else { none }))
  for clues in world.clues {
    if clues.first_day() is none { expect marked.has(clues.path) }
  }

  for _, run in world.clues.filter(clues => clues.run is not none).group_by(clues => clues.run) {
    var floor: Int? = dates.no_start
    for clues in run { floor = clues.first_day(floor else break) }
    if floor is none { expect run.any(clues => marked.has(clues.path)) }
  }
}

test "clues that can't all be true are shown as a conflict" (history: History, lie: u8) {
  expect_disagreements_shown(World.new(history, Int(lie) * 3))
}

test "so are those of a run that can't be in order" (shots: List<Shot>, roll: Naming, lie: u8) {
  numbered = shots.first_items(6).map(shot => Shot { ..shot, is_numbered: true })
  expect_disagreements_shown(World.new(History { shots: numbered, roll }, Int(lie)))
}

test "and where few pictures have dates of their own" (sketches: List<Sketch>, lie: u8) {
  history = History.sketched(sketches.first_items(6), :plain(:nothing))
  expect_disagreements_shown(World.new(history, Int(lie)))
}

const namings: [Naming] = [
  :plain(:nothing),
  :plain(:year),
  :plain(:month),
  :plain(:day_first),
  :occasion(:iso),
  :yearly_day,
]

// The second picture's name is late by the lie, its folder is early, and its file time is right.
test "every mix of one picture's clues shows a conflict if no day fits them" {
  shot = Shot {
    wait: :months,
    name: each(namings),
    folder: each(namings),
    told: each(Writing.nothing, :year, :day_first),
    file_time: each(FileTime.real, :brought_later, :unset),
  }

  for lie in [2, 60, 400] {
    expect_disagreements_shown(World.new(History { shots: [Shot {}, shot] }, lie))
  }
}

// None of the other clues can tell 2 January from 1 February.
test "both readings reach the timeline from wherever the date is written" {
  (style, beside) = (each(Writing.day_first, :month_first), each(Writing.nothing, :decade, :year))
  vague = Shot {
    name: :plain(beside),
    folder: :plain(beside),
    file_time: each(FileTime.copied, :brought_later, :unset),
    is_numbered: each(false, true),
  }

  (shot, roll) = each(
    (Shot { ..vague, name: :plain(style) }, vague.folder),
    (Shot { ..vague, name: :occasion(style) }, vague.folder),
    (Shot { ..vague, folder: :plain(style) }, Naming.plain(style)),
    (Shot { ..vague, folder: :occasion(style) }, Naming.occasion(style)),
    (Shot { ..vague, told: style }, vague.folder),
  )

  wait = Shot { wait: :next_day }
  world = World.new(History { shots: [wait, wait, wait, shot, shot, shot], roll })
  printed = read_report(report(world.survey(), []))
  for picture in world.pictures[3..6] {
    expect printed.get(picture.path) == Printed { heading: "2 January 2000 or 1 February 2000" }
  }
}

test "a heading allows each reading that fits a picture's clues" (sketches: List<Sketch>) {
  // A picture that's alone in its folder and has no lone file time is dated by nothing else.
  for count in 1..=min(sketches.size, 8) {
    var history = History.sketched(sketches[..count], :plain(:nothing))
    for edit shot in history.shots[..count - 1] { shot = Shot { wait: shot.wait } }
    edit last = history.shots[count - 1]
    if last.file_time is :real { last.file_time = :brought_later }

    world = World.new(history)
    clues = world.clues[count - 1]
    printed = read_report(report(world.survey(), []))
    picture = printed.get(clues.path) else panic("it was lost")
    real_day = world.real_days.get(clues.path) else panic("no real day")
    for date in histories.both_ways(time.Date.from_day_number(real_day)) {
      day = date.day_number()
      if clues.first_day(day) == day { expect picture.has(day) }
    }
  }
}

// Only what's written of a picture, and the day by which its file existed, can be relied on.
fn expect_guesses_marked(world: World) {
  printed = read_report(report(world.survey(), []))
  for clues in world.clues {
    picture = printed.get(clues.path) else panic("it was lost")
    real_day = world.real_days.get(clues.path) else panic("no real day")
    for date in histories.both_ways(time.Date.from_day_number(real_day)) {
      day = date.day_number()
      if histories.Clues { ..clues, yearly: [] }.first_day(day) == day {
        expect picture.has(day) or picture.heading.ends_with("(probably)")
      }
    }
  }
}

test "a heading only drops a reading that's written if it says probably" (
  sketches: List<Sketch>,
  history: History,
) {
  expect_guesses_marked(World.new(History.sketched(sketches, :plain(:nothing))))
  expect_guesses_marked(World.new(history))
}

// Works a label out from the heading, as she did by hand, by counting in from both ends. She leaves
// out the days after the picture is known to have existed.
fn Printed.label(self, existed_by: dates.Day) -> Text {
  date = @heading.trim_suffix(" (probably)")
  if date == "no date" or date.contains(" or ") or date.contains("in a year") { return @heading }
  span = spans_of(date)[0]
  if date.to_int() is not none or span.day_count() is not 2..=400 { return @heading }

  var early = span.first, late = if span.has(existed_by) { existed_by } else { span.last }
  while late - early > 1 {
    early += 1
    late -= 1
  }

  "about {wording.day_text(early)}"
}

fn expect_labels_match_report(world: World) {
  found = world.survey()
  expected = read_report(report(found, [])).map((path, picture) => {
    is_told = world.list.lines().any(line => line.trim_end().starts_with("{path} = "))
    file = world.pictures.first_where(other => other.path == path) else panic("no such file")
    saved = time.date(file.modified)
    has_wrong_clock = found.entries.any(entry => {
      entry.path == path and entry.remarks.has(:wrong_clock(saved.day_number()))
    })

    existed_by = if has_wrong_clock { today } else { min(saved, today) }
    label = if is_told { picture.heading } else { picture.label(existed_by.day_number()) }
    "{label}\t{path}{if picture.is_listed_as_conflict { "\t!" } else { "" }}\n"
  })

  expect expected.size == world.pictures.size
  expect labels.sheet(found.entries, today) == expected.join("")
}

test "the labels are what she'd work out from the report, in its order" (
  history: History,
  sketches: List<Sketch>,
  lie: u8,
) {
  expect_labels_match_report(World.new(history, Int(lie)))
  expect_labels_match_report(World.new(History.sketched(sketches, :plain(:nothing))))
}
