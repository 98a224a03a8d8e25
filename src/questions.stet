// Chooses the few pictures whose dates would help place the most others.
import ./entries { Entry }
import ./estimates { Estimate }

const most_questions = 5

// A picture that's known to within a month is placed well enough for a scrapbook.
const well_placed_days = 31

// `helps` counts the others that an answer could narrow, leaving out those of earlier questions.
pub data Question { entry: Int, helps: Int }

// Pictures whose dates bear on each other, by their positions among the entries. `reaches` has, for
// each of them, the start and the end of the members that its date could narrow.
pub data Group { members: List<Int>, reaches: List<(Int, Int)> }

// Any picture can settle the date of its folder for all the rest.
pub fn Group.of_folder(members: [Int]) -> Group {
  Group { members, reaches: List.filled(members.size, (0, Int(members.size))) }
}

// A date narrows the earlier pictures that could be later than it, and the later ones that could be
// earlier. If it rules out one of their readings, the reading that's left narrows others in turn.
pub fn Group.of_streak(all: [Entry], members: [Int]) -> Group {
  var ranges = members.map(at => Range.of(all[at].estimate))
  for place in 1..ranges.size {
    ranges[place].first = max(ranges[place].first, ranges[place - 1].first)
  }

  for place in reverse 1..ranges.size {
    ranges[place - 1].last = min(ranges[place - 1].last, ranges[place].last)
  }

  mirrored_ends = reach_ends(ranges.reversed().map(range => range.mirrored()))
  if members.last() is some(at) and begins_clash(all[at]) {
    stop_short(edit ranges[..ranges.size - 1], all[at].estimate.hull().first)
  }

  ends = reach_ends(ranges)
  size: Int = members.size
  reaches =
    List.filled_by(members.size, place => { (size - mirrored_ends[size - 1 - place], ends[place]) })

  Group { members, reaches }
}

fn begins_clash(entry: Entry) -> Bool {
  entry.remarks.any(remark => remark is :out_of_order(earlier, _) and earlier == entry.path)
}

// If the last picture clashes with a later one, then an answer that narrowed it would take its
// place in the clash, and help none of those between. So this leaves out the answers that are that
// late.
fn stop_short(edit ranges: [Range], last_start: Int) {
  var ceiling = last_start
  for place in reverse 0..ranges.size {
    edit range = ranges[place]
    ceiling = min(ceiling, range.last)
    ceiling = min(ceiling, -range.mirrored().skip_gap(-ceiling))
    range.last = ceiling
  }
}

// A picture's days. `parts` has the first and last day of each reading, if there are several.
data Range { first: Int, last: Int, parts: List<(Int, Int)> = [], passes_gaps_on: Bool = false }

fn Range.of(estimate: Estimate) -> Range {
  whole = estimate.hull()
  var range = Range { first: whole.first, last: whole.last }
  if estimate.readings.size > 1 {
    range.passes_gaps_on = not has_year_from_neighbors(estimate)
    range.parts = estimate.readings.map(span => (Int(span.first), Int(span.last)))
  }

  range
}

// Such a picture's yearly occasion is weighed after its run, so its days don't narrow the others.
fn has_year_from_neighbors(estimate: Estimate) -> Bool {
  estimate.findings.last()?.clue.source is some(:yearly_occasion(_, _, _))
    and estimate.findings.any(finding => finding.clue.source is :neighbors(_, _))
}

// Turns time around, so that what's earlier can be worked out like what's later.
fn Range.mirrored(self) -> Range {
  Range {
    first: -@last,
    last: -@first,
    parts: @parts.map(((first, last)) => (-last, -first)),
    passes_gaps_on: @passes_gaps_on,
  }
}

// Returns the first day from this one on that isn't between two readings.
fn Range.skip_gap(self, day: Int) -> Int {
  starts = @parts.filter_map(((first, last)) => if last >= day { max(first, day) } else { none })
  min(starts.min() else day, @last)
}

// The latest answers for the pictures before `end` that are still narrowing others. They allow
// nothing before `floor`.
data Push { floor: Int, end: Int }

// Returns, for each picture, the first one after it that even its latest answer leaves alone.
fn reach_ends(ranges: [Range]) -> List<Int> {
  var ends = List<Int>(), pushes = Deque<Push>()
  for place, range in ranges {
    while pushes.first() is some(push) and push.floor <= range.first {
      ends.grow_to(push.end, place)
      _ = pushes.pop_front()
    }

    if range.passes_gaps_on {
      for push in replace(edit pushes, Deque<Push>()) {
        add_push(edit pushes, Push { ..push, floor: range.skip_gap(push.floor) })
      }
    }

    add_push(edit pushes, Push { floor: range.last, end: place + 1 })
  }

  ends.grow_to(ranges.size, ranges.size)
  ends
}

// Pushes that have one floor are joined, which keeps them few in a long run.
fn add_push(edit pushes: Deque<Push>, push: Push) {
  if pushes.last()?.floor == push.floor { _ = pushes.pop_back() }
  pushes.push_back(push)
}

// Returns the questions, most helpful first.
pub fn choose(all: [Entry], groups: [Group]) -> List<Question> {
  var is_open = all.map(is_vague), chosen = List<Question>()
  while chosen.size < most_questions {
    offers = groups.filter_map(group => group.best_offer(is_open))
    best = offers.max_by(offer => offer.reached.size) else break
    chosen.push(Question { entry: best.entry, helps: best.reached.size - 1 })
    for at in best.reached { is_open[at] = false }
  }

  chosen
}

// The owner isn't asked again about a picture that she has dated as well as she can.
fn is_vague(entry: Entry) -> Bool {
  entry.estimate.told.is_empty()
    and (entry.estimate.readings.size > 1 or entry.estimate.hull().day_count() > well_placed_days)
}

// A picture to ask about, and the open pictures in its reach, itself among them.
data Offer { entry: Int, reached: List<Int> }

fn Group.best_offer(self, is_open: [Bool]) -> Offer? {
  var open_before: List<Int> = [0]
  for place, at in @members {
    open_before.push(open_before[place] + if is_open[at] { 1 } else { 0 })
  }

  // Of those that help as many, the one in the middle splits the doubt most evenly.
  places = List.filled_by(@members.size, place => place).filter(place => is_open[@members[place]])
  best = try places.max_by(place => {
    (start, end) = @reaches[place]
    before = open_before[place] - open_before[start]
    after = open_before[end] - open_before[place + 1]
    (before + after, min(before, after))
  })

  (start, end) = @reaches[best]
  reached = @members[start..end].filter(at => is_open[at])
  if reached.size > 1 { Offer { entry: @members[best], reached } } else { none }
}
