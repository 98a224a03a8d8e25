// Settles which way a folder's date is read, by the pictures in it that have dates of their own,
// and shows where pictures disagree about that, or about an occasion's date.
import ./dates { Span }
import ./entries { Entry, all_continue }
import ./estimates { Clue }
import ./occasions { Occasion }

// Returns the positions of the pictures in each folder whose date is still open.
pub fn settle(edit all: [Entry]) -> List<List<Int>> {
  claim all_continue(all, old all)

  var still_open = List<List<Int>>()
  for (_, readings), members in ambiguous_folders(all) {
    votes = members.filter_map(at => {
      left = dates.supported(readings, all[at].estimate.readings)
      if left.size == 1 { (at, left[0]) } else { none }
    })

    (witness, reading) = votes.first() else {
      still_open.push(members)
      continue
    }

    if votes.any(vote => vote.1 != reading) { continue }
    clue = Clue { source: :folder_mate(all[witness].path), readings: [reading] }
    for at in members {
      if all[at].estimate.would_narrow(clue) { all[at].estimate.weigh(clue) }
    }
  }

  still_open
}

// A folder's or an occasion's date has one meaning, so this marks the finished pictures that need
// it read in different ways.
pub fn check_agreement(edit all: [Entry], listed: [Occasion]) {
  claim all_continue(all, old all)

  for (_, readings), members in ambiguous_folders(all) { check_date(edit all, members, readings) }
  for occasion, members in ambiguous_occasions(all, listed) {
    check_date(edit all, members, listed[occasion].readings)
  }
}

fn check_date(edit all: [Entry], members: [Int], readings: [Span]) {
  claim all_continue(all, old all)

  at_odds = disagreeing(all, members, readings)
  remark = entries.Remark.read_differently(readings, at_odds.map(at => all[at].path))
  for at in at_odds { all[at].remarks.push(remark) }
}

// If every reading is ruled out, returns the first few pictures that show it.
fn disagreeing(all: [Entry], members: [Int], readings: [Span]) -> List<Int> {
  var left: List<Span> = readings, witnesses = List<Int>()
  for at in members {
    fitting = dates.supported(readings, all[at].estimate.fitting_days())
    if fitting.is_empty() { continue }  // Its own conflict is shown already.
    if left.all(span => fitting.has(span)) { continue }
    if fitting.all(span => left.has(span)) { witnesses.clear() }  // It says all that they did.
    witnesses.push(at)
    left.retain(span => fitting.has(span))
    if left.is_empty() { return witnesses }
  }

  []
}

// Returns the pictures of each such occasion, by its position in the list.
fn ambiguous_occasions(all: [Entry], listed: [Occasion]) -> Map<Int, List<Int>> {
  var members = Map<Int, List<Int>>()
  for at, entry in all {
    for sighting in entry.sightings {
      if listed[sighting.occasion].is_ambiguous() {
        members.get_or_insert(sighting.occasion, []).push(at)
      }
    }
  }

  members
}

// Returns the pictures that agree with each such folder, by its path and its readings.
fn ambiguous_folders(all: [Entry]) -> Map<(Text, List<Span>), List<Int>> {
  var members = Map<(Text, List<Span>), List<Int>>()
  for at, entry in all {
    for finding in entry.estimate.findings {
      :folder(_, path) = finding.clue.source else continue
      if finding.clue.readings.size > 1 and finding.effect is not :conflicts {
        edit in_folder = members.get_or_insert((path, finding.clue.readings), [])
        if in_folder.last() != at { in_folder.push(at) }
      }
    }
  }

  members
}
