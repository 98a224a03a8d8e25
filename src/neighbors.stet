// Works out what the order of a run says of each picture in it: none was taken before one with a
// lower number.
//
// A run is given as each picture's own readings, and pictures are named by their places in it. A
// streak is a part of a run whose dates are in order.
import ./dates { Day, Span, allows }

// The earliest or the latest day that a picture's neighbors allow, and the nearest one that says
// so.
pub data Bound { day: Day, set_by: Int? = none }

pub data Window { floor: Bound, ceiling: Bound }

// Two pictures whose dates are the opposite way around from their numbers.
pub data Clash { earlier: Int, later: Int }

// Says whether the pictures could really have been taken on these days.
pub spec fn is_history(days: [Int], run: [List<Span>]) -> Bool {
  days.size == run.size
    and (every at in 0..run.size { allows(run[at], days[at]) })
    and every at in 1..run.size { days[at - 1] <= days[at] }
}

pub spec fn starts_by(readings: [Span], day: Int) -> Bool {
  any span in readings { span.first <= day }
}

pub spec fn lasts_until(readings: [Span], day: Int) -> Bool {
  any span in readings { span.last >= day }
}

// Returns the floor for the pictures after this one, or none if this one is wholly below the floor.
fn raised(floor: Bound, readings: [Span], at: Int) -> Bound? {
  claim every day: Int {
    if allows(readings, day) and day >= floor.day { result is some(next) and next.day <= day }
  }

  claim if result is some(next) { next.day >= floor.day and starts_by(readings, next.day) }

  first = (try readings.filter(span => span.last >= floor.day).min_by(span => span.first)).first
  if first < floor.day or first == dates.no_start {
    floor
  } else {
    Bound { day: first, set_by: at }
  }
}

fn lowered(ceiling: Bound, readings: [Span], at: Int) -> Bound? {
  claim every day: Int {
    if allows(readings, day) and day <= ceiling.day { result is some(next) and next.day >= day }
  }

  claim if result is some(next) { next.day <= ceiling.day and lasts_until(readings, next.day) }

  last = (try readings.filter(span => span.first <= ceiling.day).max_by(span => span.last)).last
  if last > ceiling.day or last == dates.no_end { ceiling } else { Bound { day: last, set_by: at } }
}

// Finds where the order breaks down. After each clash, it starts afresh from the later picture.
pub fn clashes(run: [List<Span>]) -> List<Clash> {
  claim every days: List<Int> {
    if is_history(days, run) { result.is_empty() }
  }

  var found = List<Clash>(), floor = Bound { day: dates.no_start }
  for at, readings in run {
    invariant every days: List<Int> {
      if is_history(days, run) {
        found.is_empty() and (at == run.size or floor.day <= days[at])
      }
    }

    floor = raised(floor, readings, at) else {
      found.push(Clash {
        earlier: floor.set_by else panic("only a picture raises the floor"),
        later: at,
      })

      raised(Bound { day: dates.no_start }, readings, at) else panic("a picture has a reading")
    }
  }

  found
}

// Returns the start and the end of each streak. The pictures between two that clash are in none of
// them.
pub fn streaks(size: Int, found: [Clash]) -> List<(Int, Int)> {
  var all = List<(Int, Int)>(), start = 0
  for clash in found {
    all.push((start, clash.earlier + 1))
    start = clash.later
  }

  all.push((start, size))
  all
}

// Returns what the others allow for each picture of a streak.
pub fn windows(streak: [List<Span>]) -> List<Window> {
  // Whatever the real days were, each is inside its window.
  claim result.size == streak.size
  claim every days: List<Int> {
    if is_history(days, streak) {
      every at in 0..streak.size { result[at].floor.day <= days[at] <= result[at].ceiling.day }
    }
  }

  // A window begins no sooner than any earlier picture does, and ends no later than any later one.
  claim every at in 0..streak.size {
    (every earlier in 0..at { starts_by(streak[earlier], result[at].floor.day) })
      and every later in at + 1..streak.size { lasts_until(streak[later], result[at].ceiling.day) }
  }

  (below, above) = (floors(streak), ceilings(streak))
  List.filled_by(streak.size, at => Window { floor: below[at], ceiling: above[at] })
}

fn floors(streak: [List<Span>]) -> List<Bound> {
  claim result.size == streak.size
  claim every days: List<Int> {
    if is_history(days, streak) {
      every at in 0..streak.size { result[at].day <= days[at] }
    }
  }

  claim every at in 0..streak.size {
    every earlier in 0..at { starts_by(streak[earlier], result[at].day) }
  }

  var found = List<Bound>(), floor = Bound { day: dates.no_start }
  for at, readings in streak {
    invariant every earlier in 0..at { starts_by(streak[earlier], floor.day) }

    invariant every days: List<Int> {
      if is_history(days, streak) {
        (at == streak.size or floor.day <= days[at])
          and every done in 0..at { found[done].day <= days[done] }
      }
    }

    found.push(floor)
    floor = raised(floor, readings, at) else panic("a streak is in order")
  }

  found
}

fn ceilings(streak: [List<Span>]) -> List<Bound> {
  claim result.size == streak.size
  claim every days: List<Int> {
    if is_history(days, streak) {
      every at in 0..streak.size { result[at].day >= days[at] }
    }
  }

  claim every at in 0..streak.size {
    every later in at + 1..streak.size { lasts_until(streak[later], result[at].day) }
  }

  var ceiling = Bound { day: dates.no_end }
  var found = List.filled(streak.size, ceiling)
  for at in reverse 0..streak.size {
    invariant every later in at..streak.size { lasts_until(streak[later], ceiling.day) }

    invariant every days: List<Int> {
      if is_history(days, streak) {
        (at == 0 or ceiling.day >= days[at - 1])
          and every done in at..streak.size { found[done].day >= days[done] }
      }
    }

    found[at] = ceiling
    ceiling = lowered(ceiling, streak[at], at) else panic("a streak is in order")
  }

  found
}

pub fn Window.span(self) -> Span {
  dates.between(@floor.day, @ceiling.day) else panic("a streak is in order")
}
