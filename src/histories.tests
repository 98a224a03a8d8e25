// Makes up a family's real history, and leaves clues to it for a survey to find.
import time
import zone { Zone }
import ./dates
import ./family_list
import ./gather { Collection, Picture }
import ./stamps { Circumstances }
import ./survey { Survey }
import ./wording

const today = time.Date { year: 2027, month: 1, day: 7 }
const copying_day = time.Date { year: 2026, month: 3, day: 12 }

pub table Wait | days: Int {
  same_day     | 0
  next_day     | 1
  a_month      | 29
  months       | 100
  a_year       | 363
}

pub type Writing =
  | nothing
  | decade
  | year
  | month
  | iso
  | day_first
  | month_first
  | short_year
  | week(is_day_first: Bool)  // from three days before to three days after

// How a name gives a date: by itself, or by an occasion that's in her list.
pub type Label = plain(Writing) | occasion(Writing) | held_twice | yearly_day | yearly_month

pub type FileTime = real | copied | brought_later | unset

pub data Shot {
  wait: Wait = :same_day,
  name: Label = :plain(:nothing),
  folder: Label = :plain(:nothing),  // not used if it's numbered
  told: Writing = :nothing,
  file_time: FileTime = :unset,
  is_numbered: Bool = false,
}

// `roll` labels the folders of the numbered pictures. Those whose labels come out alike are a run.
pub data History { shots: List<Shot>, roll: Label = :plain(:nothing) }

fn written(writing: Writing, date: time.Date) -> Text {
  (day, month) = (date.day.zero_pad(2), date.month.zero_pad(2))
  match writing {
    :nothing => ""
    :decade => "{date.year / 10}0s"
    :year => "{date.year}"
    :month => "{date.year}-{month}"
    :iso => "{date.year}{month}{day}"
    :day_first => "{day}-{month}-{date.year}"
    :month_first => "{month}.{day}.{date.year}"
    :short_year => "{day}-{month}-{(date.year % 100).zero_pad(2)}"
    :week(is_day_first) => {
      style: Writing = if is_day_first { :day_first } else { :month_first }
      "{written(style, moved(date, -3))} to {written(style, moved(date, 3))}"
    }
  }
}

fn moved(date: time.Date, days: Int) -> time.Date { date.plus_days(days) else panic("too far") }

pub data World {
  pictures: List<Picture> = [],
  list: Text = "",
  real_days: Map<Text, dates.Day> = Map(),
  occasions: Map<List<Text>, Text> = Map(),  // their names, by their dates in the list
}

// Each clue is `lie` days away from the truth, times a number that differs from one to the next.
pub fn World.new(history: History, lie: Int = 0) -> World {
  var world = World {}, date = time.Date { year: 1999, month: 12, day: 30 }
  for at, shot in history.shots.first_items(20) {
    date = moved(date, shot.wait.days)
    said = [at % 3, -(at % 2), at % 4 - 1].map(times => moved(date, lie * times))
    name = if shot.is_numbered { "IMG_{at.zero_pad(4)} taken" } else { "a".repeat(at + 1) }
    folder = if shot.is_numbered {
      world.label(history.roll, date)
    } else {
      world.label(shot.folder, said[1])
    }

    path = "Box {folder}/{name} {world.label(shot.name, said[0])}.jpg"
    modified = match shot.file_time {
      :real => said[2].start_of_day()
      :copied => copying_day.start_of_day()
      :brought_later => moved(said[2], 40).start_of_day()
      :unset => Moment.epoch()
    }

    created = if shot.file_time is :brought_later { modified } else { none }
    world.pictures.push(Picture { path, modified, created })
    world.list.add("{path} = {written(shot.told, date)}\n")
    world.real_days[path] = date.day_number()
  }

  for filler in ["v", "w", "x", "y", "z"] {
    world.pictures.push(Picture { path: "{filler}.jpg", modified: copying_day.start_of_day() })
  }

  world
}

// Returns the words for a name, and lists the occasion that they mention.
fn World.label(edit self, label: Label, date: time.Date) -> Text {
  month = wording.month_names[date.month - 1]
  match label {
    :plain(writing) => written(writing, date)
    :occasion(writing) => @occasion([written(writing, date)])
    :held_twice => @occasion([written(:month, moved(date, -400)), written(:month, date)])
    :yearly_day => @occasion(["{date.day} {month}"])
    :yearly_month => @occasion([Text(month)])
  }
}

fn World.occasion(edit self, listed: List<Text>) -> Text {
  if @occasions.get(listed) is some(name) { return name }
  name = "{"q".repeat(@occasions.size + 1)} party"
  for date in listed { @list.add("{name} = {date}\n") }
  @occasions[listed] = name
  name
}

pub fn World.survey(self) -> Survey {
  list = family_list.parse(@list, @pictures.map(picture => picture.path), today.year)
  given = Circumstances { local_zone: Zone.new_utc(), today }
  survey.survey(Collection { top_name: "Pictures", pictures: @pictures }, list, given)
}
