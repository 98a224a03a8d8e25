// Makes up a family's real history, and leaves clues to it for a survey to find.
import time
import ./dates { Span }
import ./exif { Exif }
import ./gather { Picture }
import ./sample_surveys
import ./samples { today }
import ./survey { Survey }
import ./wording

const copying_day = time.Date { year: 2026, month: 3, day: 12 }

pub table Wait | days: Int {
  same_day     | 0
  next_day     | 1
  a_month      | 29
  months       | 100
  a_year       | 363
}

pub type Writing =
  | nothing
  | decade
  | year
  | month
  | iso
  | day_first
  | month_first
  | short_year
  | week(is_day_first: Bool)  // from three days before to three days after

// How a name gives a date: by itself, or by an occasion that's in her list.
pub type Naming = plain(Writing) | occasion(Writing) | held_twice | yearly_day | yearly_month

pub type FileTime = real | copied | brought_later | unset

// What put a date inside a picture.
pub type Device = nothing | camera | reset_camera | scanner

pub data Shot {
  wait: Wait = :same_day,
  name: Naming = :plain(:nothing),
  folder: Naming = :plain(:nothing),  // not used if it's numbered
  told: Writing = :nothing,
  file_time: FileTime = :unset,
  is_numbered: Bool = false,
  device: Device = :nothing,
}

// `roll` names the folders of the numbered pictures. Those whose folders come out alike are a run.
pub data History { shots: List<Shot>, roll: Naming = :plain(:nothing) }

// A generated Shot nearly always has an exact date somewhere. A Sketch has one vague clue at most,
// so it leaves more to its neighbors.
pub table Hint    | name: Naming       | told: Writing {
  blank           | :plain(:nothing)   | :nothing
  decade          | :plain(:decade)    | :nothing
  year            | :plain(:year)      | :nothing
  month           | :occasion(:month)  | :nothing
  either_way      | :plain(:day_first) | :nothing
  held_twice      | :held_twice        | :nothing
  yearly          | :yearly_day        | :nothing
  told_year       | :plain(:nothing)   | :year
  told_either_way | :plain(:nothing)   | :day_first
}

// One in four has no number, and is in a folder whose date could be read either way.
pub data Sketch { hint: Hint, wait: Wait, file_time: FileTime, is_loose: (Bool, Bool) }

pub fn Sketch.is_numbered(self) -> Bool { @is_loose != (true, true) }

pub fn History.sketched(sketches: [Sketch], roll: Naming) -> History {
  shots = sketches.map(sketch => Shot {
    wait: sketch.wait,
    name: sketch.hint.name,
    folder: :plain(:day_first),
    told: sketch.hint.told,
    file_time: sketch.file_time,
    is_numbered: sketch.is_numbered(),
  })

  History { shots, roll }
}

fn written(writing: Writing, date: time.Date) -> Text {
  (day, month) = (date.day.zero_pad(2), date.month.zero_pad(2))
  match writing {
    :nothing => ""
    :decade => "{date.year / 10}0s"
    :year => "{date.year}"
    :month => "{date.year}-{month}"
    :iso => "{date.year}{month}{day}"
    :day_first => "{day}-{month}-{date.year}"
    :month_first => "{month}.{day}.{date.year}"
    :short_year => "{day}-{month}-{(date.year % 100).zero_pad(2)}"
    :week(is_day_first) => {
      style: Writing = if is_day_first { :day_first } else { :month_first }
      "{written(style, moved(date, -3))} to {written(style, moved(date, 3))}"
    }
  }
}

fn moved(date: time.Date, days: Int) -> time.Date { date.plus_days(days) else panic("too far") }

fn year_days(first: Int, last: Int) -> Span {
  Span {
    first: time.Date { year: first, month: 1, day: 1 }.day_number(),
    last: time.Date { year: last, month: 12, day: 31 }.day_number(),
  }
}

fn month_days(date: time.Date) -> Span {
  Span { first: date.with_day(1).day_number(), last: date.year_month().last_day().day_number() }
}

fn one_day(date: time.Date) -> Span { Span { first: date.day_number(), last: date.day_number() } }

// Returns the date, and the one with its day and month swapped if there's such a date.
pub fn both_ways(date: time.Date) -> List<time.Date> {
  var ways: List<time.Date> = [date]
  if time.Date.of(date.year, date.day, date.month) is some(swapped) { ways.push_unique(swapped) }
  ways.sorted()
}

// Returns the days that `written` may stand for, worked out without the program's help.
fn meaning(writing: Writing, date: time.Date) -> List<Span> {
  match writing {
    :nothing => []
    :decade => [year_days(date.year / 10 * 10, date.year / 10 * 10 + 9)]
    :year => [year_days(date.year, date.year)]
    :month if date.month == (date.year + 1) % 100 => [year_days(date.year, date.year + 1)]
    :month => [month_days(date)]
    :iso => [one_day(date)]
    :day_first | :month_first => both_ways(date).map(one_day)
    :short_year => {
      year = date.day + if 2000 + date.day <= today.year { 2000 } else { 1900 }
      year_first = time.Date.of(year, date.month, date.year % 100)
      (both_ways(date) + [year_first else date]).map(one_day)
    }
    :week(_) => {
      (starts, ends) = (both_ways(moved(date, -3)), both_ways(moved(date, 3)))
      [Span { first: starts[0].day_number(), last: ends[ends.size - 1].day_number() }]
    }
  }
}

fn naming_meaning(naming: Naming, date: time.Date) -> List<Span> {
  years = List.filled_by(today.year - 1899, at => 1900 + at)
  match naming {
    :plain(writing) | :occasion(writing) => meaning(writing, date)
    :held_twice => meaning(:month, moved(date, -400)) + meaning(:month, date)
    :yearly_day => years.filter_map(year => time.Date.of(year, date.month, date.day)).map(one_day)
    :yearly_month => years.map(year => month_days(time.Date { year, month: date.month, day: 1 }))
  }
}

// What the clues say of one picture. Its day is in one of the spans of each clue.
pub data Clues {
  path: Text,
  run: Text?,  // its folder, if it's numbered
  dated: List<List<Span>> = [],
  yearly: List<List<Span>> = [],
  latest: Int = dates.no_end,  // by its file's time
}

fn Clues.add(edit self, naming: Naming, date: time.Date) {
  spans = naming_meaning(naming, date)
  if spans.is_empty() { return }
  if naming is :yearly_day | :yearly_month { @yearly.push(spans) } else { @dated.push(spans) }
}

fn Device.inside(self, date: time.Date) -> gather.Inside {
  on_clock = match self {
    :nothing => return :no_date
    :camera => date
    :reset_camera => time.Date { year: 2000, month: 1, day: 1 }
    :scanner => moved(date, 30)
  }

  day = on_clock.day_number()
  :dated(Exif { camera: @name, day, ms_since_midnight: 0, has_exposure: self is not :scanner })
}

// A 1 January says nothing, and nor does a file time on that day.
fn Clues.add_inside(edit self, device: Device, day: dates.Day) {
  date = time.Date.from_day_number(day)
  if date.day_of_year() == 1 {
    if @latest == day + 1 { @latest = dates.no_end }
  } else if device is :camera {
    @dated.push([one_day(date)])
  }
}

// Returns the first day that fits all of the clues, and isn't before `floor`. A yearly occasion
// only counts once something says how early the picture can be.
pub fn Clues.first_day(self, floor: Int = dates.no_start) -> Int? {
  if @dated.is_empty() and floor == dates.no_start { return floor }
  all = @dated + @yearly
  candidates = all.flat_map(spans => spans.map(span => Int(span.first))) + [floor]
  candidates
    .filter(day => {
      floor <= day <= @latest
        and all.all(spans => spans.any(span => span.first <= day <= span.last))
    })
    .min()
}

pub data World {
  clues: List<Clues> = [],
  pictures: List<Picture> = [],
  list: Text = "",
  real_days: Map<Text, dates.Day> = Map(),
  occasions: Map<List<Text>, Text> = Map(),  // their names, by their dates in the list
}

// Each clue is `lie` days away from the truth, times a number that differs from one to the next.
pub fn World.new(history: History, lie: Int = 0) -> World {
  var world = World {}, date = time.Date { year: 1999, month: 12, day: 30 }
  for at, shot in history.shots.first_items(20) {
    date = moved(date, shot.wait.days)
    said = [at % 3, -(at % 2), at % 4 - 1].map(times => moved(date, lie * times))
    name = if shot.is_numbered { "IMG_{at.zero_pad(4)} taken" } else { "a".repeat(at + 1) }
    (naming, folder_date) = if shot.is_numbered {
      (history.roll, date)
    } else {
      (shot.folder, said[1])
    }

    folder = world.words_for(naming, folder_date)
    path = "Box {folder}/{name} {world.words_for(shot.name, said[0])}.jpg"
    modified = match shot.file_time {
      :real => said[2].start_of_day()
      :copied => copying_day.start_of_day()
      :brought_later => moved(said[2], 40).start_of_day()
      :unset => Moment.epoch()
    }

    created = if shot.file_time is :brought_later { modified } else { none }
    inside = shot.device.inside(said[0])
    world.pictures.push(Picture { path, modified, created, inside })
    world.list.add("{path} = {written(shot.told, date)}\n")
    world.real_days[path] = date.day_number()

    var clues = Clues { path, run: if shot.is_numbered { folder } else { none } }
    clues.add(:plain(shot.told), date)
    clues.add(shot.name, said[0])
    clues.add(naming, folder_date)
    if shot.file_time is not :unset { clues.latest = time.date(modified).day_number() + 1 }
    if inside is :dated(found) { clues.add_inside(shot.device, found.day) }
    world.clues.push(clues)
  }

  for filler in ["v", "w", "x", "y", "z"] {
    world.pictures.push(Picture { path: "{filler}.jpg", modified: copying_day.start_of_day() })
  }

  world
}

// Returns the words for a name, and lists the occasion that they mention.
fn World.words_for(edit self, naming: Naming, date: time.Date) -> Text {
  month = wording.month_names[date.month - 1]
  match naming {
    :plain(writing) => written(writing, date)
    :occasion(writing) => @occasion([written(writing, date)])
    :held_twice => @occasion([written(:month, moved(date, -400)), written(:month, date)])
    :yearly_day => @occasion(["{date.day} {month}"])
    :yearly_month => @occasion([Text(month)])
  }
}

fn World.occasion(edit self, listed: List<Text>) -> Text {
  if @occasions.get(listed) is some(name) { return name }
  name = "{"q".repeat(@occasions.size + 1)} party"
  for date in listed { @list.add("{name} = {date}\n") }
  @occasions[listed] = name
  name
}

pub fn World.survey(self) -> Survey { sample_surveys.surveyed(@pictures, @list) }
