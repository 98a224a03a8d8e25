// These tests make up a family's real history, leave clues to it, and survey those.
import time
import zone { Zone }
import ./gather { Collection, Picture }
import ./stamps { Circumstances }

const today = time.Date { year: 2027, month: 1, day: 7 }
const copying_day = time.Date { year: 2026, month: 3, day: 12 }

table Wait | days: Int {
  same_day | 0
  next_day | 1
  a_month  | 29
  months   | 100
  a_year   | 363
}

type Writing = nothing | decade | year | month | iso | day_first | month_first | short_year
type FileTime = real | copied | unset

data Shot {
  wait: Wait,
  name: Writing,
  folder: Writing,
  told: Writing,
  file_time: FileTime,
  is_numbered: Bool,
}

fn written(writing: Writing, date: time.Date) -> Text {
  (day, month) = (date.day.zero_pad(2), date.month.zero_pad(2))
  match writing {
    :nothing => ""
    :decade => "{date.year / 10}0s"
    :year => "{date.year}"
    :month => "{date.year}-{month}"
    :iso => "{date.year}{month}{day}"
    :day_first => "{day}-{month}-{date.year}"
    :month_first => "{month}.{day}.{date.year}"
    :short_year => "{day}-{month}-{(date.year % 100).zero_pad(2)}"
  }
}

type World {
  pictures: List<Picture> = [],
  list: Text = "",
  real_days: Map<Text, dates.Day> = Map(),
}

// Each clue is `lie` days away from the truth, times a number that differs from one to the next.
fn World.new(shots: [Shot], lie: Int = 0) -> World {
  var world = World {}, date = time.Date { year: 1999, month: 12, day: 30 }
  for at, shot in shots.first_items(20) {
    date = date.plus_days(shot.wait.days) else panic("too late")
    said = [at % 3, -(at % 2), at % 4 - 1].map(
      times => date.plus_days(lie * times) else panic("too far")
    )
    name = if shot.is_numbered { "IMG_{at.zero_pad(4)} taken" } else { "a".repeat(at + 1) }
    folder = if shot.is_numbered { "" } else { written(shot.folder, said[1]) }
    path = "Box {folder}/{name} {written(shot.name, said[0])}.jpg"
    world.pictures.push(Picture {
      path,
      modified: match shot.file_time {
        :real => said[2].start_of_day()
        :copied => copying_day.start_of_day()
        :unset => Moment.epoch()
      },
    })

    world.list.add("{path} = {written(shot.told, date)}\n")
    world.real_days[path] = date.day_number()
  }

  for filler in ["v", "w", "x", "y", "z"] {
    world.pictures.push(Picture { path: "{filler}.jpg", modified: copying_day.start_of_day() })
  }

  world
}

fn World.survey(self) -> Survey {
  list = family_list.parse(@list, @pictures.map(picture => picture.path), today.year)
  given = Circumstances { local_zone: Zone.new_utc(), today }
  survey.survey(Collection { top_name: "Pictures", pictures: @pictures }, list, given)
}

test "true clues never conflict, and the real day is always in the range" (shots: List<Shot>) {
  world = World.new(shots)
  found = world.survey()
  expect report(found, []).contains(" 0 with conflicting clues")
  for entry in found.entries {
    expect not heading(entry).contains("12 March 2026")
    real_day = world.real_days.get(entry.path) else continue
    expect entry.estimate.readings.any(span => span.has(real_day))
  }
}

test "however wrong the other clues are, her date wins and each picture is listed once" (
  shots: List<Shot>,
  lie: u8,
) {
  world = World.new(shots, Int(lie) * 3)
  found = world.survey()
  lines = report(found, []).lines().map(line => Text(line))
  for picture in world.pictures { expect lines.count(line => line == "  {picture.path}") == 1 }
  for at, shot in shots.first_items(20) {
    path = world.pictures[at].path
    entry = found.entries.first_where(other => other.path == path) else panic("it was lost")
    date = time.Date.from_day_number(world.real_days.get(path) else panic("no real day"))
    if shot.told is :year { expect heading(entry) == "{date.year}" }
    if shot.told is :iso {
      expect entry.estimate.readings == [dates.only(date.day_number())]
    }
  }
}

test "pictures that are known only by their years get no month or day" (
  shots: List<Shot>,
  lie: u8,
) {
  vague = shots.map(shot => Shot {
    ..shot,
    name: if shot.name is :nothing and shot.file_time is not :real { :nothing } else { :year },
    folder: if shot.folder is :decade { :decade } else { :nothing },
    told: if shot.told is :year { :year } else { :nothing },
  })

  for entry in World.new(vague, Int(lie) * 3).survey().entries {
    expect not wording.month_names.any(month => heading(entry).contains(month))
  }
}
