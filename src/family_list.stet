// Reads the owner's list, in which each line is `picture = date`, `occasion = date` or
// `camera: name = what its clock got wrong`.
//
// A line that can't be used is a mistake, and stops the survey. Skipping it would let a weaker clue
// beat a date that the owner gave.
import time
import unicode
import ./cameras { Camera, Correction, Fault }
import ./dates { Day, Span }
import ./file_paths { file_name, is_picture, shown }
import ./occasions { Occasion }
import ./phrases
import ./tokens

// A camera's clock may have been set this far ahead.
const last_clock_year = 2099

pub data Told { line: Int, readings: List<Span> }

pub data FamilyList {
  told: Map<Text, Told> = Map(),  // by the picture's path
  occasions: List<Occasion> = [],
  clocks: Map<Text, Correction> = Map(),  // by `cameras.key`
}

pub type Problem =
  | no_equals
  | no_name
  | not_a_date(text: Text)
  | no_such_picture(name: Text)
  | several_pictures(name: Text, example: Text)
  | told_twice(earlier_line: Int)
  | not_a_clock(text: Text)
  | no_such_camera(name: Text)
  | camera_twice(earlier_line: Int)

pub data Mistake { line: Int, problem: Problem }

pub data Mistakes { all: List<Mistake> }

pub fn Mistake.message(self) -> Text {
  match @problem {
    :no_equals => "expected a name, an equals sign and a date"
    :no_name => "expected a picture or an occasion before the equals sign"
    :not_a_date(text) =>
      "\"{text}\" isn't a date that I can read. Try 14 June 1998, June 1998, 1970s or about 1975"
    :no_such_picture(name) => "there's no picture \"{name}\""
    :several_pictures(name, example) =>
      "several pictures are named \"{name}\". Give its folder too, as in \"{example}\""
    :told_twice(earlier_line) => "line {earlier_line} gives this picture a different date"
    :not_a_clock(text) =>
      "\"{text}\" isn't a clock that I can read. Try \"wrong\", or two exact days "
        + "as in \"3 January 2000 was 14 June 2004\". Only the first may be in the future"
    :no_such_camera(name) => "there's no camera \"{name}\". Write its name as it is under CAMERAS"
    :camera_twice(earlier_line) => "line {earlier_line} is already about this camera"
  }
}

// `paths` and `known` are all the pictures and cameras. Fails with every mistake in the list.
pub fn parse(text: Str, paths: [Text], today: time.Date, known: [Camera] = []) -> FamilyList {
  // No line that gives a date is skipped or overwritten.
  claim if succeeds {
    every line in lines_of(text) {
      result.keeps(unicode.trim(line), Index.new(paths), known, today)
    }
  }

  index = Index.new(paths)
  var list = FamilyList {}, mistakes = List<Mistake>()
  lines = lines_of(text)
  for at, line in lines {
    invariant if mistakes.is_empty() {
      every done in lines[..at] { list.keeps(unicode.trim(done), index, known, today) }
    }

    list.add_line(at + 1, unicode.trim(line), index, known, today) catch problem {
      mistakes.push(Mistake { line: at + 1, problem })
    }
  }

  if not mistakes.is_empty() { fail Mistakes { all: mistakes } }
  list
}

// Says whether the list has what a line gives, under its camera, its picture or its occasion. A
// line that gives no date has nothing to keep.
spec fn FamilyList.keeps(self, line: Str, index: Index, known: [Camera], today: time.Date) -> Bool {
  (name, date) = sides(line) else return true
  if camera_in(name, known) is some(camera) {
    read_fault(date, today) is some(fault) and @clocks.get(unicode.name_key(camera))?.fault == fault
  } else if is_picture(name) {
    meaning(index, name, date, today.year) is some((path, readings))
      and @told.get(path)?.readings == readings
  } else {
    Occasion.read(name, date, today.year) is some(occasion) and is_listed(occasion, @occasions)
  }
}

// Returns the name and the date of a line that gives a date. Only claims use this.
fn sides(line: Str) -> (Str, Str)? {
  (left, right) = line.cut_last('=')
  (name, date) = (unicode.trim(left), unicode.trim(try right))
  if line.starts_with("#") or date.is_empty() { none } else { (name, date) }
}

spec fn is_listed(occasion: Occasion, listed: [Occasion]) -> Bool {
  any other in listed {
    other.words == occasion.words and every span in occasion.readings { other.readings.has(span) }
  }
}

// Returns the picture and the readings that those two sides stand for. Only claims use this.
fn meaning(index: Index, name: Str, date: Str, this_year: Int) -> (Text, List<Span>)? {
  path = index.find(name) catch _ { return none }
  (path, try phrases.read_whole(date, this_year))
}

// A line ends with a carriage return, a line feed or the pair.
fn lines_of(text: Str) -> List<Str> {
  // No line can hide inside another, such as a comment.
  claim every line in result { not line.has('\r') and not line.has('\n') }

  // Nor is any left out.
  claim every piece in text.trim_prefix("\u{feff}").lines() {
    every line in piece.split('\r').list() { result.has(line) }
  }

  text.trim_prefix("\u{feff}").lines().flat_map(piece => piece.split('\r').list())
}

fn FamilyList.add_line(
  edit self,
  line: Int,
  text: Str,
  index: Index,
  known: [Camera],
  today: time.Date,
) {
  claim every path, told in old @told { @told.get(path) == told }
  claim every key, correction in old @clocks { @clocks.get(key) == correction }
  claim every occasion: Occasion {
    if is_listed(occasion, old @occasions) { is_listed(occasion, @occasions) }
  }

  claim if succeeds { @keeps(text, index, known, today) }

  if text.is_empty() or text.starts_with("#") { return }
  (left, some(right)) = text.cut_last('=') else fail Problem.no_equals
  (name, date) = (unicode.trim(left), unicode.trim(right))
  if camera_in(name, known) is some(camera) {
    if not date.is_empty() { @add_clock(line, camera, date, known, today) }
    return
  }

  if has_picture_inside(name) { fail Problem.no_such_picture(name) }
  if date.is_empty() { return }  // This is a question that she hasn't answered yet.
  if has_sign(date) { fail Problem.not_a_date(date) }
  if not is_picture(name) { return @add_occasion(name, date, today.year) }

  path = index.find(name)
  readings = phrases.read_whole(date, today.year) else fail Problem.not_a_date(date)
  earlier = @told.get_or_insert(path, Told { line, readings })
  if earlier.readings != readings { fail Problem.told_twice(earlier.line) }
}

// Says whether something follows a picture's name, such as a quote or a second equals sign.
fn has_picture_inside(name: Str) -> Bool {
  not is_picture(name) and tokens.split(name).any(token => is_picture(name[..token.end]))
}

// The reader only sees words and numbers, so it would take <1980, 1980+ or 1980... for 1980.
// It does know ~, which is only for names.
fn has_sign(date: Str) -> Bool {
  words = tokens.split(date)
  if words.is_empty() or date.has('~') { return true }
  around = "{date[..words[0].start]} {date[words[words.size - 1].end..]}"
  around.contains("..") or around.char_list().any(c => not ` !"'(),.;?`.char_list().has(c))
}

fn FamilyList.add_occasion(edit self, name: Str, date: Str, this_year: Int) {
  claim identical(@told, old @told) and identical(@clocks, old @clocks)
  claim every other: Occasion {
    if is_listed(other, old @occasions) { is_listed(other, @occasions) }
  }

  claim if succeeds {
    Occasion.read(name, date, this_year) is some(added) and is_listed(added, @occasions)
  }

  occasion = Occasion.read(name, date, this_year) else fail Problem.not_a_date(date)
  if occasion.words.is_empty() { fail Problem.no_name }
  if @occasions.find_where(other => other.words == occasion.words) is some(at) {
    @occasions[at].merge(occasion)
  } else {
    @occasions.push(occasion)
  }
}

// Returns the camera that a line's name is about. A picture's path may begin with "camera:" too.
fn camera_in(name: Str, known: [Camera]) -> Text? {
  (word, rest) = name.cut(':')
  if not word.equals_no_case_ascii("camera") { return none }
  camera = unicode.trim(try rest)
  if is_picture(name) and not is_known(camera, known) { none } else { camera }
}

fn is_known(camera: Str, known: [Camera]) -> Bool {
  key = unicode.name_key(camera)
  known.any(other => cameras.key(other.name) == key)
}

fn FamilyList.add_clock(
  edit self,
  line: Int,
  camera: Str,
  value: Str,
  known: [Camera],
  today: time.Date,
) {
  if not is_known(camera, known) { fail Problem.no_such_camera(camera) }
  fault = read_fault(value, today) else fail Problem.not_a_clock(value)
  key = unicode.name_key(camera)
  if @clocks.get(key) is some(earlier) { fail Problem.camera_twice(earlier.line) }
  @clocks[key] = Correction { line, fault }
}

// Reads "wrong", or "3 January 2000 was 14 June 2004".
fn read_fault(value: Str, today: time.Date) -> Fault? {
  if value.equals_no_case_ascii("wrong") { return :wrong }
  words = tokens.split(value)
  was = try words.first_where(word => word.text == "was")
  (left, right) = (value[..was.start], value[was.end..])

  // The past is tried first, or 14/6/98 would be in 2098.
  on_clock = try (one_day(left, today.year) else one_day(left, last_clock_year))
  real = try one_day(right, today.year)
  if real > today.day_number() + 1 { none } else { :behind_by(real - on_clock) }
}

fn one_day(text: Str, last_year: Int) -> Day? {
  date = unicode.trim(text)
  if has_sign(date) { return none }
  [span] = (try phrases.read_whole(date, last_year)) else return none
  if span.day_count() == 1 { span.first } else { none }
}

// Returns a picture's path as it has to be written at the start of a line.
pub fn spelling(path: Str) -> Text {
  text = shown(path)
  if text.starts_with("#") or unicode.trim(text) != text { "./{text}" } else { text }
}

// Finds a picture by its path as the report shows it, or by its name if no other has that name.
type Index { by_path: Map<Text, Text>, by_name: Map<Text, List<Text>> }
  claim every key, path in @by_path { key == shown(path) }
  claim every key, paths in @by_name {
    every path in paths { key == shown(file_name(path)) }
  }

spec fn Index.has(self, path: Str) -> Bool {
  (any _, listed in @by_path { listed == path }) or any _, paths in @by_name { paths.has(path) }
}

fn Index.new(paths: [Text]) -> Index {
  claim every path: Text {
    if result.has(path) { paths.has(path) }
  }

  Index {
    by_path: Map.of(paths, path => (shown(path), path)),
    by_name: paths.group_by(path => shown(file_name(path))),
  }
}

fn Index.find(self, name: Str) -> Text {
  claim if succeeds {
    @has(result) and (shown(result) == name.trim_prefix("./") or shown(file_name(result)) == name)
  }

  if @by_path.get(name.trim_prefix("./")) is some(path) { return path }
  paths = @by_name.get(name) else fail Problem.no_such_picture(name)
  if paths.size > 1 { fail Problem.several_pictures(name, shown(paths[0])) }
  paths[0]
}
