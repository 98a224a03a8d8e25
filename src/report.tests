// These tests survey made-up histories, and compare the report with what really happened.
import time
import ./histories { FileTime, History, Label, Shot, World, Writing }

fn expect_the_truth(history: History) {
  world = World.new(history)
  found = world.survey()
  expect report(found, []).contains(" 0 with conflicting clues")
  for entry in found.entries {
    expect not heading(entry).contains("12 March 2026")
    real_day = world.real_days.get(entry.path) else continue
    expect entry.estimate.readings.any(span => span.has(real_day))
  }
}

test "true clues never conflict, and the real day is always in the range" (history: History) {
  expect_the_truth(history)
}

test "nor do they in one long run, under any folder" (shots: List<Shot>, roll: Label) {
  expect_the_truth(History { shots: shots.map(shot => Shot { ..shot, is_numbered: true }), roll })
}

test "however wrong the other clues are, her date wins and each picture is listed once" (
  history: History,
  lie: u8,
) {
  world = World.new(history, Int(lie) * 3)
  found = world.survey()
  lines = report(found, []).lines().map(line => Text(line))
  for picture in world.pictures { expect lines.count(line => line == "  {picture.path}") == 1 }
  for at, shot in history.shots.first_items(20) {
    path = world.pictures[at].path
    entry = found.entries.first_where(other => other.path == path) else panic("it was lost")
    date = time.Date.from_day_number(world.real_days.get(path) else panic("no real day"))
    if shot.told is :year { expect heading(entry) == "{date.year}" }
    if shot.told is :iso {
      expect entry.estimate.readings == [dates.only(date.day_number())]
    }
  }
}

// Returns a label of the same kind that gives no more than this.
fn blurred(label: Label, writing: Writing) -> Label {
  if label is :plain(_) { :plain(writing) } else { :occasion(writing) }
}

fn decade_at_most(label: Label) -> Label {
  if label is :plain(:decade) | :occasion(:decade) { label } else { :plain(:nothing) }
}

test "pictures that are known only by their years get no month or day" (history: History, lie: u8) {
  shots = history.shots.map(shot => Shot {
    ..shot,
    name: if shot.name is :plain(:nothing) and shot.file_time is not :real {
      shot.name
    } else {
      blurred(shot.name, :year)
    },
    folder: decade_at_most(shot.folder),
    told: if shot.told is :year { :year } else { :nothing },
  })

  roll = if history.roll is :plain(:nothing) { history.roll } else { blurred(history.roll, :year) }
  for entry in World.new(History { shots, roll }, Int(lie) * 3).survey().entries {
    expect not wording.month_names.any(month => heading(entry).contains(month))
  }
}

// What she reads of one picture.
data Printed { heading: Text, is_marked: Bool = false, is_listed_as_conflict: Bool = false }

fn read_report(text: Str) -> Map<Text, Printed> {
  var pictures = Map<Text, Printed>(), section = "", title = ""
  var sharing = List<Text>(), is_after_reason = false
  for line in text.lines() {
    if line.starts_with("== ") {
      section = line
    } else if section.starts_with("== CONFLICTING") and not line.is_empty() {
      edit picture = pictures.get(line.trim().cut_text(", under ").0) else panic("not above")
      picture.is_listed_as_conflict = true
    } else if section is not "== TIMELINE ==" | "== NOT YET PLACED ==" {
      continue
    } else if line.starts_with("      ") {
      for path in sharing {
        edit picture = pictures.get(path) else panic("not above")
        if line.starts_with("      ! ") { picture.is_marked = true }
      }

      is_after_reason = true
    } else if line.starts_with("  ") {
      if replace(edit is_after_reason, false) { sharing.clear() }
      sharing.push(line.trim())
      pictures[line.trim()] = Printed { heading: title }
    } else {
      title = line
      sharing.clear()
    }
  }

  pictures
}

fn expect_disagreements_shown(world: World) {
  printed = read_report(report(world.survey(), []))
  expect printed.all((_, picture) => picture.is_marked == picture.is_listed_as_conflict)
  marked =
    Set.of(printed.filter_map((path, picture) => if picture.is_marked { path } else { none }))
  for clues in world.clues {
    if clues.first_day() is none { expect marked.has(clues.path) }
  }

  for _, run in world.clues.filter(clues => clues.run is not none).group_by(clues => clues.run) {
    var floor: Int? = dates.no_start
    for clues in run { floor = clues.first_day(floor else break) }
    if floor is none { expect run.any(clues => marked.has(clues.path)) }
  }
}

test "clues that can't all be true are shown as a conflict" (history: History, lie: u8) {
  expect_disagreements_shown(World.new(history, Int(lie) * 3))
}

test "so are those of a run that can't be in order" (shots: List<Shot>, roll: Label, lie: u8) {
  numbered = shots.first_items(6).map(shot => Shot { ..shot, is_numbered: true })
  expect_disagreements_shown(World.new(History { shots: numbered, roll }, Int(lie)))
}

const labels: [Label] = [
  :plain(:nothing),
  :plain(:year),
  :plain(:month),
  :plain(:day_first),
  :occasion(:iso),
  :yearly_day,
]

// The second picture's name is late by the lie, its folder is early, and its file time is right.
test "every mix of one picture's clues shows a conflict if no day fits them" {
  shot = Shot {
    wait: :months,
    name: each(labels),
    folder: each(labels),
    told: each(Writing.nothing, :year, :day_first),
    file_time: each(FileTime.real, :brought_later, :unset),
  }

  for lie in [2, 60, 400] {
    expect_disagreements_shown(World.new(History { shots: [Shot {}, shot] }, lie))
  }
}
