// Weighs clues, strongest first, into the dates that a picture may have.
//
// Only this module can change an estimate, so its claims hold for every date that's reported.
import ./dates { Span }
import ./stamps { Stamp }

pub type Source =
  | told(line: Int)  // the owner's own date for this picture
  | occasion(name: Text, folder: Text?)
  | yearly_occasion(name: Text, date: Text, folder: Text?)
  | name(text: Text)
  | folder(name: Text, path: Text)
  | folder_mate(path: Text)  // a picture that shows which way their folder's date is read
  | neighbors(earlier: Text?, later: Text?)  // the paths of the pictures that bound this one
  | saved_on(Stamp)  // a file time that may be the day of the picture
  | saved_by(Stamp)  // a file time that only shows that the picture existed

pub data Clue { source: Source, readings: List<Span> }

pub type Effect = narrows | agrees | conflicts

pub data Finding { clue: Clue, effect: Effect }

pub type Estimate {
  pub readonly told: List<Span>,  // empty if the owner gave no date
  pub readonly readings: List<Span>,
  pub readonly findings: List<Finding>,
}
  claim @readings.size > 0

  // The owner's date wins. Other clues can choose among its readings, and do nothing more.
  claim @told.is_empty() or every span in @readings { @told.has(span) }

pub fn Estimate.unknown() -> Estimate {
  Estimate { told: [], readings: [dates.any_time], findings: [] }
}

pub fn Estimate.from_owner(line: Int, readings: [Span]) -> Estimate {
  require readings.size > 0
  claim result.told == readings and result.readings == readings

  finding = Finding { clue: Clue { source: :told(line), readings }, effect: :narrows }
  Estimate { told: readings, readings, findings: [finding] }
}

// Narrows the estimate by a clue that's no stronger than those before it. A clue that leaves no day
// possible is recorded as a conflict, and changes nothing.
pub fn Estimate.weigh(edit self, take clue: Clue) {
  left = @left_by(clue)
  effect: Effect = if left.is_empty() {
    :conflicts
  } else if left == @readings {
    :agrees
  } else {
    :narrows
  }

  if effect is :narrows { @readings = left }
  @findings.push(Finding { clue, effect })
}

fn Estimate.left_by(self, clue: Clue) -> List<Span> {
  if not @told.is_empty() { return dates.supported(@readings, clue.readings) }
  match clue.source {
    :saved_on(_) if @findings.is_empty() => dates.common(@readings, clue.readings)
    // A file time is too weak to pick a day out of a reading, so it only takes away whole years.
    :saved_on(stamp) | :saved_by(stamp) => {
      year = dates.year_of(stamp.day + 1)
      dates.supported(@readings, clue.readings).map(span => span.up_to_year(year))
    }
    else => dates.common(@readings, clue.readings)
  }
}

pub fn Estimate.would_narrow(self, clue: Clue) -> Bool { @left_by(clue) != @readings }

pub fn Estimate.has_start(self) -> Bool { @hull().first != dates.no_start }

pub fn Estimate.hull(self) -> Span { dates.hull(@readings) }

// A program that imports pictures may name them, or their folder, after the day of the import.
pub fn Estimate.is_on_copying_day(self) -> Bool {
  @told.is_empty() and @findings.any(finding => {
    finding.clue.source is :saved_by(stamp)
      and stamp.kind is :copied
      and @readings == [dates.only(stamp.day)]
  })
}

// Says whether the date rests on a judgment that could well be wrong.
pub fn Estimate.is_guess(self) -> Bool {
  if not @told.is_empty() { return false }
  @is_on_copying_day() or @findings.any(finding => match finding.effect {
    :conflicts => true
    :agrees => false
    :narrows => finding.clue.source is :yearly_occasion(_, _, _)
      | :folder_mate(_)
      | :neighbors(_, _)
      | :saved_on(_)
  })
}
