// Dates the pictures of a numbered run by each other. A run is a list of positions among the
// entries.
import ./dates { Span }
import ./entries { Entry, all_continue }
import ./estimates { Clue }
import ./neighbors

// Returns the stretches of the run that are in order.
pub fn place(edit all: [Entry], run: [Int]) -> List<List<Int>> {
  claim all_continue(all, old all)

  // File times have to fit the written dates before they can date their own neighbors.
  for stretch in stretches(all, run) { go_by_file_times(edit all, stretch) }

  for clash in neighbors.clashes(readings_of(all, run)) {
    remark = entries.Remark.out_of_order(all[run[clash.earlier]].path, all[run[clash.later]].path)
    for at in run[clash.earlier..clash.later + 1] { all[at].remarks.push(remark) }
  }

  in_order = stretches(all, run)
  for stretch in in_order { narrow(edit all, stretch) }
  in_order
}

// Shows where a finished stretch is out of order by clues that `place` didn't go by. Those are
// yearly occasions, the days of file times, and names that say more than the owner's date does.
pub fn check_order(edit all: [Entry], stretch: [Int]) {
  claim all_continue(all, old all)

  fitting = stretch.map(at => {
    days = all[at].estimate.fitting_days()
    if days.is_empty() { all[at].estimate.readings } else { days }  // That's shown already.
  })

  for clash in neighbors.clashes(fitting) {
    (earlier, later) = (stretch[clash.earlier], stretch[clash.later])
    remark = entries.Remark.still_out_of_order(all[earlier].path, all[later].path)
    for at in [earlier, later] { all[at].remarks.push(remark) }
  }
}

fn readings_of(all: [Entry], run: [Int]) -> List<List<Span>> {
  run.map(at => all[at].estimate.readings)
}

fn stretches(all: [Entry], run: [Int]) -> List<List<Int>> {
  found = neighbors.clashes(readings_of(all, run))
  neighbors.stretches(run.size, found).map(((start, end)) => copy run[start..end])
}

fn go_by_file_times(edit all: [Entry], stretch: [Int]) {
  claim all_continue(all, old all)

  // A file that's newer than one with a higher number was edited or copied after it was taken.
  var in_step = List<Int>(), oldest_ahead: Int = dates.no_end
  for place in reverse 0..stretch.size {
    stamp = all[stretch[place]].stamp
    if stamp.kind is :wrong_clock or stamp.day > oldest_ahead { continue }
    oldest_ahead = stamp.day
    if stamp.kind is :lone { in_step.push(place) }
  }

  // If one of the rest is known to be older than its file, these were scanned one by one.
  if in_step.any(place => all[stretch[place]].is_older_than_its_file()) { return }

  windows = neighbors.windows(readings_of(all, stretch))
  for place in in_step {
    edit entry = all[stretch[place]]
    if entry.can_go_by_file_time() and windows[place].span().has(entry.stamp.day) {
      entry.go_by_file_time()
    }
  }
}

fn narrow(edit all: [Entry], stretch: [Int]) {
  claim all_continue(all, old all)

  for place, window in neighbors.windows(readings_of(all, stretch)) {
    earlier = window.floor.set_by.map(other => all[stretch[other]].path)
    later = window.ceiling.set_by.map(other => all[stretch[other]].path)
    edit estimate = all[stretch[place]].estimate
    clue = Clue { source: :neighbors(earlier, later), readings: [window.span()] }
    if estimate.would_narrow(clue) { estimate.weigh(clue) }
  }
}
