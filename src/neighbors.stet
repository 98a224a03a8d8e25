// Works out what the order of a run says of each picture in it: none was taken before one with a
// lower number.
//
// A run is given as each picture's own readings, and pictures are named by their places in it.
import ./dates { Day, Span }

// The earliest or the latest day that a picture's neighbors allow, and the nearest one that says
// so.
pub data Bound { day: Day, set_by: Int? = none }

pub data Window { floor: Bound, ceiling: Bound }

// Two pictures whose dates are the opposite way around from their numbers.
pub data Clash { earlier: Int, later: Int }

// Returns the floor for the pictures after this one, or none if this one is wholly below the floor.
fn raised(floor: Bound, readings: [Span], at: Int) -> Bound? {
  first = (try readings.filter(span => span.last >= floor.day).min_by(span => span.first)).first
  if first < floor.day or first == dates.no_start {
    floor
  } else {
    Bound { day: first, set_by: at }
  }
}

fn lowered(ceiling: Bound, readings: [Span], at: Int) -> Bound? {
  last = (try readings.filter(span => span.first <= ceiling.day).max_by(span => span.last)).last
  if last > ceiling.day or last == dates.no_end { ceiling } else { Bound { day: last, set_by: at } }
}

// Finds where the order breaks down. After each clash, it starts afresh from the later picture.
pub fn clashes(run: [List<Span>]) -> List<Clash> {
  var found = List<Clash>(), floor = Bound { day: dates.no_start }
  for at, readings in run {
    floor = raised(floor, readings, at) else {
      found.push(Clash {
        earlier: floor.set_by else panic("only a picture raises the floor"),
        later: at,
      })

      raised(Bound { day: dates.no_start }, readings, at) else panic("a picture has a reading")
    }
  }

  found
}

// Returns the start and the end of each stretch that's in order. The pictures between the two that
// clash are in none of them.
pub fn stretches(size: Int, found: [Clash]) -> List<(Int, Int)> {
  var all = List<(Int, Int)>(), start = 0
  for clash in found {
    all.push((start, clash.earlier + 1))
    start = clash.later
  }

  all.push((start, size))
  all
}

// Returns what the others allow for each picture of a stretch.
pub fn windows(stretch: [List<Span>]) -> List<Window> {
  (below, above) = (floors(stretch), ceilings(stretch))
  List.filled_by(stretch.size, at => Window { floor: below[at], ceiling: above[at] })
}

fn floors(stretch: [List<Span>]) -> List<Bound> {
  var found = List<Bound>(), floor = Bound { day: dates.no_start }
  for at, readings in stretch {
    found.push(floor)
    floor = raised(floor, readings, at) else panic("a stretch is in order")
  }

  found
}

fn ceilings(stretch: [List<Span>]) -> List<Bound> {
  var ceiling = Bound { day: dates.no_end }
  var found = List.filled(stretch.size, ceiling)
  for at in reverse 0..stretch.size {
    found[at] = ceiling
    ceiling = lowered(ceiling, stretch[at], at) else panic("a stretch is in order")
  }

  found
}

pub fn Window.span(self) -> Span {
  dates.between(@floor.day, @ceiling.day) else panic("a stretch is in order")
}
