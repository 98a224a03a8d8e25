import time
import ./dates { Span }
import ./gather { Picture }
import ./histories { History, Naming, Sketch, World, Writing }
import ./sample_surveys { pictures_at, surveyed }
import ./samples
import ./survey { Survey }

// Returns each question's picture, and how many others it's said to help.
fn asked(paths: [Text], list: Str = "") -> List<Text> {
  found = surveyed(pictures_at(paths), list)
  found.questions.map(question => "{found.entries[question.entry].path} {question.helps}")
}

fn series(prefix: Str, count: Size) -> List<Text> {
  List.filled_by(count, at => "{prefix}{at + 1}.jpg")
}

test "asks about the middle of the longest streaks first" {
  paths = series("a", 3) + series("b", 9) + ["alone.jpg", "03-04-2005/x.jpg", "03-04-2005/y.jpg"]
  expect asked(paths) == ["b5.jpg 8", "a2.jpg 2", "03-04-2005/x.jpg 1"]
}

test "an answer splits its streak, and isn't asked for again" {
  expect asked(series("b", 9), "b4.jpg = 14 June 1998") == ["b7.jpg 4", "b2.jpg 2"]
  expect asked(series("b", 3), "b2.jpg = 1998") == ["b1.jpg 1"]
  expect asked(series("June 1998/b", 9)).is_empty()
}

test "an answer that rules out a reading also helps those that the other reading narrows" {
  paths: List<Text> = [
    "IMG_1 January-February 2005.jpg",
    "IMG_2 1 January to 20 March 2005.jpg",
    "IMG_3 03-04-2005.jpg",
    "IMG_4 25 March to 30 June 2005.jpg",
  ]
  expect asked(paths) == ["IMG_2 1 January to 20 March 2005.jpg 3"]
}

test "but not through a yearly occasion that takes its year from its neighbors" {
  paths: List<Text> = [
    "IMG_1 January-March 1999.jpg",
    "IMG_2 1999.jpg",
    "IMG_3 fair.jpg",
    "IMG_4 2000s.jpg",
  ]
  expect asked(paths, "Fair = 3 May") == ["IMG_2 1999.jpg 2"]
}

test "no question offers an answer that would only move a conflict" {
  expect asked(["IMG_1 03-04-2005.jpg", "IMG_2 25 March to 30 June 2005.jpg", "IMG_3 1990.jpg"])
    == ["IMG_2 25 March to 30 June 2005.jpg 1"]
  expect asked(series("b", 7), "b6.jpg = 1980\nb7.jpg = 1960") == ["b3.jpg 4"]

  paths: List<Text> = [
    "IMG_1.jpg", "IMG_2 2000.jpg", "IMG_3 fair.jpg", "IMG_4 2000.jpg", "IMG_5 1999.jpg",
  ]
  expect asked(paths, "Fair = 17 January") == ["IMG_2 2000.jpg 1"]
}

test "nor does it count on an answer that lies between the picture's readings" {
  paths: List<Text> = [
    "IMG_1 1998.jpg",
    "IMG_2 fair.jpg",
    "IMG_3 2000s.jpg",
    "IMG_4 February 2000.jpg",
    "IMG_5 1990.jpg",
  ]
  expect asked(paths, "Fair = 2 February") == ["IMG_1 1998.jpg 1"]
}

test "each folder that could be read either way gets a question" {
  paths = series("03-04-2005/a", 1)
    + series("03-04-2005/b", 1)
    + series("05-06-2005/a", 2)
    + series("05-06-2005/b", 1)
  expect asked(paths) == ["05-06-2005/a2.jpg 2", "03-04-2005/a1.jpg 1"]
}

test "asks only a few questions" {
  paths = ["a", "b", "c", "d", "e", "f", "g"].flat_map(prefix => series(prefix, 2))
  expect asked(paths).size == 5
}

// The rest of these tests answer for each picture in turn, survey again, and see which others were
// narrowed.

const earliest_answer = time.Date { year: 1900, month: 1, day: 1 }.day_number()
const latest_answer = samples.today.day_number()

fn needs_placing(entry: Entry) -> Bool {
  readings = entry.estimate.readings
  entry.estimate.told.is_empty()
    and (readings.size > 1 or readings[0].last - readings[0].first >= 31)
}

fn loses_a_day(before: [Span], after: [Span]) -> Bool {
  before.any(span => not after.any(other => other.first <= span.first and span.last <= other.last))
}

// Returns the days in a picture's range on which its own readings, or another's, begin or end.
fn answers(found: Survey, entry: Entry) -> Set<Int> {
  spans = entry.estimate.readings
    + found.entries.flat_map(other => copy other.estimate.readings.first_items(3))
  days = spans
    .flat_map(span => [span.first, span.last])
    .map(day => day.clamp(earliest_answer, latest_answer))
  Set.of(days.filter(day => entry.estimate.readings.any(span => span.has(day))))
}

// Returns the other pictures that some answer for this one narrows.
fn narrowed_by(world: World, found: Survey, asked: Int) -> Set<Int> {
  entry = found.entries[asked]
  var narrowed = Set<Int>()
  for day in answers(found, entry) {
    line = "{entry.path} = {time.Date.from_day_number(day)}\n"
    answered = World { ..world, list: world.list + line }.survey()
    for at, other in found.entries {
      if at != asked
          and loses_a_day(other.estimate.readings, answered.entries[at].estimate.readings) {
        narrowed.add(at)
      }
    }
  }

  narrowed
}

// Returns, for each picture that needs placing, the other such pictures that it could narrow.
fn reaches(world: World, found: Survey) -> Map<Int, List<Int>> {
  var all = Map<Int, List<Int>>()
  for at, entry in found.entries {
    if not needs_placing(entry) { continue }
    all[at] =
      narrowed_by(world, found, at).keys().filter(other => needs_placing(found.entries[other]))
  }

  all
}

fn expect_best_questions(world: World) {
  found = world.survey()
  var open = reaches(world, found)
  for question in found.questions {
    reach = open.get(question.entry) else panic("it needn't be asked about")
    helped = reach.filter(at => open.has(at))
    expect question.helps == helped.size and helped.size > 0
    expect open.all((_, others) => others.count(at => open.has(at)) <= question.helps)
    open.retain((at, _) => at != question.entry and not helped.has(at))
  }

  expect found.questions.size == 5 or open.all((_, others) => not others.any(at => open.has(at)))
}

fn expect_no_false_promise(world: World) {
  found = world.survey()
  possible = reaches(world, found)
  var helped = Set<Int>(), promised = 0
  for question in found.questions {
    reach = possible.get(question.entry) else panic("it needn't be asked about")
    helped.extend(reach)
    promised += question.helps
    expect 0 < question.helps <= reach.size and promised <= helped.size
  }
}

// A picture with no year of its own has its file time and its yearly occasion weighed after its
// run, so what they say doesn't reach its neighbors.
fn may_be_narrowed_late(sketch: Sketch, roll: Naming) -> Bool {
  if not sketch.is_numbered() or roll is not :plain(:nothing) { return false }
  sketch.hint is :yearly or (sketch.hint is :blank and sketch.file_time is :real | :brought_later)
}

test "each question helps as many as it says, and no other would help more" (
  sketches: List<Sketch>,
  roll: Writing,
) {
  for naming in [Naming.plain(roll), :plain(:nothing)] {
    kept = sketches.filter(sketch => not may_be_narrowed_late(sketch, naming))
    expect_best_questions(World.new(History.sketched(kept.first_items(6), naming)))
  }
}

test "whatever the clues, no question promises more than an answer can give" (
  sketches: List<Sketch>,
  roll: Naming,
  lie: u8,
) {
  for naming in [roll, :plain(:nothing)] {
    expect_no_false_promise(World.new(History.sketched(sketches.first_items(5), naming), Int(lie)))
  }
}

// Each of these ends inside, between or beyond the readings of the others.
const spring: [Str] = [
  "January-February 2005",
  "1 January to 20 March 2005",
  "03-04-2005",
  "03-05-2005",
  "25 March to 30 June 2005",
  "May-July 2005",
]

test "every run of four whose readings interleave gets the right questions" {
  written = [each(spring), each(spring), each(spring), each(spring)]
  pictures = List.filled_by(4, at => Picture {
    path: "IMG_{at} taken {written[at]}.jpg",
    modified: Moment.epoch(),
  })

  world = World { pictures }

  // The numbers aren't used across a place where they're out of order.
  is_in_order = not world.survey().entries
    .any(entry => entry.remarks.any(remark => remark is :out_of_order(_, _)))
  if is_in_order { expect_best_questions(world) } else { expect_no_false_promise(world) }
}
