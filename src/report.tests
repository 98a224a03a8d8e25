// These tests survey made-up histories, and compare the report with what really happened.
import time
import ./histories { History, Label, Shot, World, Writing }

fn expect_the_truth(history: History) {
  world = World.new(history)
  found = world.survey()
  expect report(found, []).contains(" 0 with conflicting clues")
  for entry in found.entries {
    expect not heading(entry).contains("12 March 2026")
    real_day = world.real_days.get(entry.path) else continue
    expect entry.estimate.readings.any(span => span.has(real_day))
  }
}

test "true clues never conflict, and the real day is always in the range" (history: History) {
  expect_the_truth(history)
}

test "nor do they in one long run, under any folder" (shots: List<Shot>, roll: Label) {
  expect_the_truth(History { shots: shots.map(shot => Shot { ..shot, is_numbered: true }), roll })
}

test "however wrong the other clues are, her date wins and each picture is listed once" (
  history: History,
  lie: u8,
) {
  world = World.new(history, Int(lie) * 3)
  found = world.survey()
  lines = report(found, []).lines().map(line => Text(line))
  for picture in world.pictures { expect lines.count(line => line == "  {picture.path}") == 1 }
  for at, shot in history.shots.first_items(20) {
    path = world.pictures[at].path
    entry = found.entries.first_where(other => other.path == path) else panic("it was lost")
    date = time.Date.from_day_number(world.real_days.get(path) else panic("no real day"))
    if shot.told is :year { expect heading(entry) == "{date.year}" }
    if shot.told is :iso {
      expect entry.estimate.readings == [dates.only(date.day_number())]
    }
  }
}

// Returns a label of the same kind that gives no more than this.
fn blurred(label: Label, writing: Writing) -> Label {
  if label is :plain(_) { :plain(writing) } else { :occasion(writing) }
}

fn decade_at_most(label: Label) -> Label {
  if label is :plain(:decade) | :occasion(:decade) { label } else { :plain(:nothing) }
}

test "pictures that are known only by their years get no month or day" (history: History, lie: u8) {
  shots = history.shots.map(shot => Shot {
    ..shot,
    name: if shot.name is :plain(:nothing) and shot.file_time is not :real {
      shot.name
    } else {
      blurred(shot.name, :year)
    },
    folder: decade_at_most(shot.folder),
    told: if shot.told is :year { :year } else { :nothing },
  })

  roll = if history.roll is :plain(:nothing) { history.roll } else { blurred(history.roll, :year) }
  for entry in World.new(History { shots, roll }, Int(lie) * 3).survey().entries {
    expect not wording.month_names.any(month => heading(entry).contains(month))
  }
}
