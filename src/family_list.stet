// Reads the owner's list, in which each line is `picture = date` or `occasion = date`.
//
// A line that can't be used is a mistake, and stops the survey. Skipping it would let a weaker clue
// beat a date that the owner gave.
import unicode
import ./dates { Span }
import ./names { shown }
import ./occasions { Occasion }
import ./phrases

pub data Told { line: Int, readings: List<Span> }

pub data FamilyList {
  told: Map<Text, Told> = Map(),  // by the picture's path
  occasions: List<Occasion> = [],
}

pub type Problem =
  | no_equals
  | no_name
  | not_a_date(text: Text)
  | no_such_picture(name: Text)
  | several_pictures(name: Text, example: Text)
  | told_twice(earlier_line: Int)

pub data Mistake { line: Int, problem: Problem }

pub data Mistakes { all: List<Mistake> }

pub fn Mistake.message(self) -> Text {
  match @problem {
    :no_equals => "expected a name, an equals sign and a date"
    :no_name => "expected a picture or an occasion before the equals sign"
    :not_a_date(text) =>
      "\"{text}\" isn't a date that I can read. Try 14 June 1998, June 1998, 1970s or about 1975"
    :no_such_picture(name) => "there's no picture \"{name}\""
    :several_pictures(name, example) =>
      "several pictures are named \"{name}\". Give its folder too, as in \"{example}\""
    :told_twice(earlier_line) => "line {earlier_line} gives this picture a different date"
  }
}

// `paths` are those of all the pictures. Fails with every mistake in the list.
pub fn parse(text: Str, paths: [Text], this_year: Int) -> FamilyList {
  index = Index.new(paths)
  var list = FamilyList {}, mistakes = List<Mistake>()
  for at, line in text.trim_prefix("\u{feff}").lines() {
    list.add_line(at + 1, unicode.trim(line), index, this_year) catch problem {
      mistakes.push(Mistake { line: at + 1, problem })
    }
  }

  if not mistakes.is_empty() { fail Mistakes { all: mistakes } }
  list
}

fn FamilyList.add_line(edit self, line: Int, text: Str, index: Index, this_year: Int) {
  if text.is_empty() or text.starts_with("#") { return }
  (left, some(right)) = text.cut_last('=') else fail Problem.no_equals
  (name, date) = (unicode.trim(left), unicode.trim(right))
  if date.is_empty() { return }  // This is a question that she hasn't answered yet.
  if not names.is_picture(name) { return @add_occasion(name, date, this_year) }

  path = index.find(name)
  readings = phrases.read_whole(date, this_year) else fail Problem.not_a_date(date)
  earlier = @told.get_or_insert(path, Told { line, readings })
  if earlier.readings != readings { fail Problem.told_twice(earlier.line) }
}

fn FamilyList.add_occasion(edit self, name: Str, date: Str, this_year: Int) {
  occasion = Occasion.read(name, date, this_year) else fail Problem.not_a_date(date)
  if occasion.words.is_empty() { fail Problem.no_name }
  if @occasions.find_where(other => other.words == occasion.words) is some(at) {
    @occasions[at].merge(occasion)
  } else {
    @occasions.push(occasion)
  }
}

// Returns a picture's path as it has to be written at the start of a line.
pub fn spelling(path: Str) -> Text {
  text = shown(path)
  if text.starts_with("#") or unicode.trim(text) != text { "./{text}" } else { text }
}

// Finds a picture by its path as the report shows it, or by its name if no other has that name.
type Index { by_path: Map<Text, Text>, by_name: Map<Text, List<Text>> }

fn Index.new(paths: [Text]) -> Index {
  Index {
    by_path: Map.of(paths, path => (shown(path), path)),
    by_name: paths.group_by(path => shown(names.file_name(path))),
  }
}

fn Index.find(self, name: Str) -> Text {
  if @by_path.get(name.trim_prefix("./")) is some(path) { return path }
  paths = @by_name.get(name) else fail Problem.no_such_picture(name)
  if paths.size > 1 { fail Problem.several_pictures(name, shown(paths[0])) }
  paths[0]
}
