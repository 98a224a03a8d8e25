// These tests answer for each picture in turn, survey again, and see which others were narrowed.
import time
import ./dates { Span }
import ./gather { Picture }
import ./histories { History, Label, Sketch, World, Writing }
import ./samples
import ./survey { Survey }

const earliest_answer = time.Date { year: 1900, month: 1, day: 1 }.day_number()
const latest_answer = samples.today.day_number()

fn needs_placing(entry: Entry) -> Bool {
  readings = entry.estimate.readings
  entry.estimate.told.is_empty()
    and (readings.size > 1 or readings[0].last - readings[0].first >= 31)
}

fn loses_a_day(before: [Span], after: [Span]) -> Bool {
  before.any(span => not after.any(other => other.first <= span.first and span.last <= other.last))
}

// Returns the days in a picture's range on which its own readings, or another's, begin or end.
fn answers(found: Survey, entry: Entry) -> Set<Int> {
  spans = entry.estimate.readings
    + found.entries.flat_map(other => copy other.estimate.readings.first_items(3))
  days = spans
    .flat_map(span => [span.first, span.last])
    .map(day => day.clamp(earliest_answer, latest_answer))
  Set.of(days.filter(day => entry.estimate.readings.any(span => span.has(day))))
}

// Returns the other pictures that some answer for this one narrows.
fn narrowed_by(world: World, found: Survey, asked: Int) -> Set<Int> {
  entry = found.entries[asked]
  var narrowed = Set<Int>()
  for day in answers(found, entry) {
    line = "{entry.path} = {time.Date.from_day_number(day)}\n"
    answered = World { ..world, list: world.list + line }.survey()
    for at, other in found.entries {
      if at != asked
          and loses_a_day(other.estimate.readings, answered.entries[at].estimate.readings) {
        narrowed.add(at)
      }
    }
  }

  narrowed
}

// Returns, for each picture that needs placing, the other such pictures that it could narrow.
fn reaches(world: World, found: Survey) -> Map<Int, List<Int>> {
  var all = Map<Int, List<Int>>()
  for at, entry in found.entries {
    if not needs_placing(entry) { continue }
    all[at] =
      narrowed_by(world, found, at).keys().filter(other => needs_placing(found.entries[other]))
  }

  all
}

fn expect_best_questions(world: World) {
  found = world.survey()
  var open = reaches(world, found)
  for question in found.questions {
    reach = open.get(question.entry) else panic("it needn't be asked about")
    helped = reach.filter(at => open.has(at))
    expect question.helps == helped.size and helped.size > 0
    expect open.all((_, others) => others.count(at => open.has(at)) <= question.helps)
    open.retain((at, _) => at != question.entry and not helped.has(at))
  }

  expect found.questions.size == 5 or open.all((_, others) => not others.any(at => open.has(at)))
}

fn expect_no_false_promise(world: World) {
  found = world.survey()
  possible = reaches(world, found)
  var helped = Set<Int>(), promised = 0
  for question in found.questions {
    reach = possible.get(question.entry) else panic("it needn't be asked about")
    helped.extend(reach)
    promised += question.helps
    expect 0 < question.helps <= reach.size and promised <= helped.size
  }
}

// A picture with no year of its own has its file time and its yearly occasion weighed after its
// run, so what they say doesn't reach its neighbors.
fn may_be_narrowed_late(sketch: Sketch, roll: Label) -> Bool {
  if not sketch.is_numbered() or roll is not :plain(:nothing) { return false }
  sketch.hint is :yearly or (sketch.hint is :blank and sketch.file_time is :real | :brought_later)
}

test "each question helps as many as it says, and no other would help more" (
  sketches: List<Sketch>,
  roll: Writing,
) {
  for label in [Label.plain(roll), :plain(:nothing)] {
    kept = sketches.filter(sketch => not may_be_narrowed_late(sketch, label))
    expect_best_questions(World.new(History.sketched(kept.first_items(6), label)))
  }
}

test "whatever the clues, no question promises more than an answer can give" (
  sketches: List<Sketch>,
  roll: Label,
  lie: u8,
) {
  for label in [roll, :plain(:nothing)] {
    expect_no_false_promise(World.new(History.sketched(sketches.first_items(5), label), Int(lie)))
  }
}

// Each of these ends inside, between or beyond the readings of the others.
const spring: [Str] = [
  "January-February 2005",
  "1 January to 20 March 2005",
  "03-04-2005",
  "03-05-2005",
  "25 March to 30 June 2005",
  "May-July 2005",
]

test "every run of four whose readings interleave gets the right questions" {
  written = [each(spring), each(spring), each(spring), each(spring)]
  pictures = List.filled_by(4, at => Picture {
    path: "IMG_{at} taken {written[at]}.jpg",
    modified: Moment.epoch(),
  })

  world = World { pictures }

  // The numbers aren't used across a place where they're out of order.
  is_in_order = not world.survey().entries
    .any(entry => entry.remarks.any(remark => remark is :out_of_order(_, _)))
  if is_in_order { expect_best_questions(world) } else { expect_no_false_promise(world) }
}
