// Settles which way a folder's date is read, by the pictures in it that have dates of their own.
import ./dates { Span }
import ./entries { Entry, all_continue }
import ./estimates { Clue }

// Returns the positions of the pictures in each folder whose date is still open.
pub fn settle(edit all: [Entry]) -> List<List<Int>> {
  claim all_continue(all, old all)

  var still_open = List<List<Int>>()
  for (_, readings), members in ambiguous_folders(all) {
    votes = members.filter_map(at => {
      left = dates.supported(readings, all[at].estimate.readings)
      if left.size == 1 { (at, left[0]) } else { none }
    })

    (witness, reading) = votes.first() else {
      still_open.push(members)
      continue
    }

    if votes.any(vote => vote.1 != reading) { continue }
    clue = Clue { source: :folder_mate(all[witness].path), readings: [reading] }
    for at in members {
      if all[at].estimate.would_narrow(clue) { all[at].estimate.weigh(clue) }
    }
  }

  still_open
}

// Returns the pictures that agree with each such folder, by its path and its readings.
fn ambiguous_folders(all: [Entry]) -> Map<(Text, List<Span>), List<Int>> {
  var members = Map<(Text, List<Span>), List<Int>>()
  for at, entry in all {
    for finding in entry.estimate.findings {
      :folder(_, path) = finding.clue.source else continue
      if finding.clue.readings.size > 1 and finding.effect is not :conflicts {
        edit in_folder = members.get_or_insert((path, finding.clue.readings), [])
        if in_folder.last() != at { in_folder.push(at) }
      }
    }
  }

  members
}
