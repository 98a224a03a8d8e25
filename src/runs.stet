// Dates the pictures of a numbered run by each other. A run is a list of positions among the
// entries, and a streak is a part of one whose dates are in order.
import ./dates { Span, allows }
import ./entries { Entry, all_continue }
import ./estimates { Clue, Estimate }
import ./neighbors { Window }

// In these, `days` has the real day of each entry.
spec fn holds(all: [Entry], days: [Int]) -> Bool {
  days.size == all.size and every at in 0..all.size { allows(all[at].estimate.readings, days[at]) }
}

spec fn is_in_order(run: [Int], days: [Int]) -> Bool {
  (every at in run { 0 <= at < days.size }) and every later in 0..run.size {
    every place in 0..later { days[run[place]] <= days[run[later]] }
  }
}

// Says whether each file time that was taken for a picture's day is right.
spec fn are_guesses_right(all: [Entry], days: [Int]) -> Bool {
  days.size == all.size and every at in 0..all.size {
    if all[at].went_by_file_time() { days[at] == all[at].stamp.day }
  }
}

// Returns the run's streaks.
pub fn place(edit all: [Entry], run: [Int]) -> List<List<Int>> {
  claim all_continue(all, old all)

  // If the run was taken in order, no picture loses its real day, and each is bounded by the
  // others.
  claim every days: List<Int> {
    if holds(old all, days) and is_in_order(run, days) and are_guesses_right(all, days) {
      holds(all, days)
        and result == [run]
        and every place in 0..run.size { is_bounded(all[run[place]], old all, run, place) }
    }
  }

  // File times have to fit the written dates before they can date their own neighbors.
  for streak in streaks(all, run) { go_by_file_times(edit all, streak) }

  spec timed = all
  note_clashes(edit all, run)
  spec noted = all
  in_order = streaks(all, run)
  prove every days: List<Int> {
    if holds(old all, days) and are_guesses_right(all, days) {
      are_guesses_right(timed, days) and holds(all, days)
    }
  }

  for count, streak in in_order {
    invariant count > 0 or all == noted
    invariant every days: List<Int> {
      if count > 0 and holds(noted, days) and is_in_order(run, days) {
        holds(all, days)
          and every place in 0..run.size { is_bounded(all[run[place]], noted, run, place) }
      }
    }

    narrow(edit all, streak)
  }

  prove every days: List<Int> {
    if are_guesses_right(all, days) { are_guesses_right(noted, days) }
  }

  prove every place in 0..run.size {
    if 0 <= run[place] < all.size and is_bounded(all[run[place]], noted, run, place) {
      is_bounded(all[run[place]], old all, run, place)
    }
  } by {
    if 0 <= run[place] < all.size {
      wider_bounds_hold(all[run[place]], noted, old all, run, place)
    }
  }

  in_order
}

spec fn only_narrows(all: [Entry], before: [Entry]) -> Bool {
  all.size == before.size and every at in 0..all.size {
    every day: Int {
      if allows(all[at].estimate.readings, day) { allows(before[at].estimate.readings, day) }
    }
  }
}

proof fn wider_bounds_hold(entry: Entry, all: [Entry], before: [Entry], run: [Int], place: Int) {
  require only_narrows(all, before)
  claim if is_bounded(entry, all, run, place) { is_bounded(entry, before, run, place) }

  prove every at in 0..all.size {
    every span in all[at].estimate.readings {
      allows(before[at].estimate.readings, span.first)
        and allows(before[at].estimate.readings, span.last)
    }
  }
}

fn note_clashes(edit all: [Entry], run: [Int]) {
  claim all_continue(all, old all)
  claim every at in 0..all.size { all[at].estimate == (old all)[at].estimate }

  for clash in neighbors.clashes(readings_of(all, run)) {
    remark = entries.Remark.out_of_order(all[run[clash.earlier]].path, all[run[clash.later]].path)
    for at in run[clash.earlier..clash.later + 1] { all[at].remarks.push(remark) }
  }
}

// Shows where a finished streak is out of order by clues that `place` didn't go by. Those are
// yearly occasions, the days of file times, and names that say more than the owner's date does.
pub fn check_order(edit all: [Entry], streak: [Int]) {
  claim all_continue(all, old all)

  fitting = streak.map(at => all[at].estimate.likely_days())
  for clash in neighbors.clashes(fitting) {
    (earlier, later) = (streak[clash.earlier], streak[clash.later])
    remark = entries.Remark.still_out_of_order(all[earlier].path, all[later].path)
    for at in [earlier, later] { all[at].remarks.push(remark) }
  }
}

fn readings_of(all: [Entry], run: [Int]) -> List<List<Span>> {
  run.map(at => all[at].estimate.readings)
}

fn streaks(all: [Entry], run: [Int]) -> List<List<Int>> {
  claim every days: List<Int> {
    if holds(all, days) and is_in_order(run, days) { result == [run] }
  }

  readings = readings_of(all, run)
  prove every days: List<Int> {
    if holds(all, days) and is_in_order(run, days) {
      neighbors.is_history(run.map(at => days[at]), readings)
    }
  }

  found = neighbors.clashes(readings)
  neighbors.streaks(run.size, found).map(((start, end)) => copy run[start..end])
}

fn go_by_file_times(edit all: [Entry], streak: [Int]) {
  claim all_continue(all, old all) and only_narrows(all, old all)
  claim every days: List<Int> {
    if holds(old all, days) and are_guesses_right(all, days) { holds(all, days) }
  }

  // A file that's newer than one with a higher number was edited or copied after it was taken.
  var in_step = List<Int>(), oldest_ahead: Int = dates.no_end
  for place in reverse 0..streak.size {
    stamp = all[streak[place]].stamp
    if stamp.kind is :wrong_clock or stamp.day > oldest_ahead { continue }
    oldest_ahead = stamp.day
    if stamp.kind is :lone { in_step.push(place) }
  }

  // If one of the rest is known to be older than its file, these were scanned one by one.
  if in_step.any(place => all[streak[place]].is_older_than_its_file()) { return }

  windows = neighbors.windows(readings_of(all, streak))
  for place in in_step {
    edit entry = all[streak[place]]
    if entry.can_go_by_file_time() and windows[place].span().has(entry.stamp.day) {
      entry.go_by_file_time()
    }
  }
}

fn narrow(edit all: [Entry], streak: [Int]) {
  claim all_continue(all, old all)
  claim every days: List<Int> {
    if holds(old all, days) and is_in_order(streak, days) { holds(all, days) }
  }

  // The pictures do get their bounds.
  claim every days: List<Int> {
    if holds(old all, days) and is_in_order(streak, days) {
      every place in 0..streak.size { is_bounded(all[streak[place]], old all, streak, place) }
    }
  }

  readings = readings_of(all, streak)
  windows = neighbors.windows(readings)
  prove every days: List<Int> {
    if holds(all, days) and is_in_order(streak, days) {
      every place in 0..streak.size {
        windows[place].floor.day <= days[streak[place]] <= windows[place].ceiling.day
      }
    }
  } by {
    prove if holds(all, days) and is_in_order(streak, days) {
      neighbors.is_history(streak.map(at => days[at]), readings)
    }
  }

  for place, window in windows {
    invariant every days: List<Int> {
      if holds(old all, days) and is_in_order(streak, days) {
        holds(all, days)
          and every done in 0..place { is_within(all[streak[done]].estimate, windows[done]) }
      }
    }

    earlier = window.floor.set_by.map(other => all[streak[other]].path)
    later = window.ceiling.set_by.map(other => all[streak[other]].path)
    apply(edit all[streak[place]].estimate, window, earlier, later)
  }
}

spec fn is_within(estimate: Estimate, window: Window) -> Bool {
  not estimate.told.is_empty() or every day: Int {
    if allows(estimate.readings, day) { window.floor.day <= day <= window.ceiling.day }
  }
}

// Says whether a picture has no day left that's before all of an earlier one's, or after all of a
// later one's.
spec fn is_bounded(entry: Entry, before: [Entry], streak: [Int], place: Int) -> Bool {
  not entry.estimate.told.is_empty() or every day: Int {
    if allows(entry.estimate.readings, day) {
      every other, at in streak {
        if 0 <= at < before.size {
          (other >= place or neighbors.starts_by(before[at].estimate.readings, day))
            and (other <= place or neighbors.lasts_until(before[at].estimate.readings, day))
        }
      }
    }
  }
}

fn apply(edit estimate: Estimate, window: Window, take earlier: Text?, take later: Text?) {
  claim estimate.continues(old estimate)
  claim every day: Int {
    if allows(estimate.readings, day) { allows((old estimate).readings, day) }
  }

  claim every day: Int {
    if allows((old estimate).readings, day) and window.floor.day <= day <= window.ceiling.day {
      allows(estimate.readings, day) and is_within(estimate, window)
    }
  }

  clue = Clue { source: :neighbors(earlier, later), readings: [window.span()] }
  if estimate.would_narrow(clue) { estimate.weigh(clue) }
}
