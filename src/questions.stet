// Chooses the few pictures whose dates would help place the most others.
import ./entries { Entry }

const most_questions = 5

// A picture that's known to within a month is placed well enough for a scrapbook.
const well_placed_days = 31

// `helps` counts the others that an answer could narrow, leaving out those of earlier questions.
pub data Question { entry: Int, helps: Int }

// Pictures whose dates bear on each other, by their positions among the entries. `reaches` has, for
// each of them, the start and the end of the members that its date could narrow.
pub data Group { members: List<Int>, reaches: List<(Int, Int)> }

// Any picture can settle the date of its folder for all the rest.
pub fn Group.of_folder(members: [Int]) -> Group {
  Group { members, reaches: List.filled(members.size, (0, Int(members.size))) }
}

// A date narrows the earlier pictures that could be later than it, and the later ones that could be
// earlier.
pub fn Group.of_stretch(all: [Entry], members: [Int]) -> Group {
  var firsts = members.map(at => all[at].estimate.hull().first)
  var lasts = members.map(at => all[at].estimate.hull().last)
  for place in 1..members.size { firsts[place] = max(firsts[place], firsts[place - 1]) }
  for place in reverse 1..members.size { lasts[place - 1] = min(lasts[place - 1], lasts[place]) }

  reaches = List.filled_by(members.size, place => {
    start: Int = lasts[..place].partition_point(last => last <= firsts[place])
    end: Int = place + 1 + firsts[place + 1..].partition_point(first => first < lasts[place])
    (start, end)
  })

  Group { members, reaches }
}

// Returns the questions, most helpful first.
pub fn choose(all: [Entry], groups: [Group]) -> List<Question> {
  var is_open = all.map(is_vague), chosen = List<Question>()
  while chosen.size < most_questions {
    offers = groups.filter_map(group => group.best_offer(is_open))
    best = offers.max_by(offer => offer.reached.size) else break
    chosen.push(Question { entry: best.entry, helps: best.reached.size - 1 })
    for at in best.reached { is_open[at] = false }
  }

  chosen
}

// The owner isn't asked again about a picture that she has dated as well as she can.
fn is_vague(entry: Entry) -> Bool {
  entry.estimate.told.is_empty()
    and (entry.estimate.readings.size > 1 or entry.estimate.hull().day_count() > well_placed_days)
}

// A picture to ask about, and the open pictures in its reach, itself among them.
data Offer { entry: Int, reached: List<Int> }

fn Group.best_offer(self, is_open: [Bool]) -> Offer? {
  var open_before: List<Int> = [0]
  for place, at in @members {
    open_before.push(open_before[place] + if is_open[at] { 1 } else { 0 })
  }

  // Of those that help as many, the one in the middle splits the doubt most evenly.
  places = List.filled_by(@members.size, place => place).filter(place => is_open[@members[place]])
  best = try places.max_by(place => {
    (start, end) = @reaches[place]
    before = open_before[place] - open_before[start]
    after = open_before[end] - open_before[place + 1]
    (before + after, min(before, after))
  })

  (start, end) = @reaches[best]
  reached = @members[start..end].filter(at => is_open[at])
  if reached.size > 1 { Offer { entry: @members[best], reached } } else { none }
}
