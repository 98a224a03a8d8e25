// Weighs clues, strongest first, into the dates that a picture may have.
//
// Only this module can change an estimate, so its claims hold for every date that's reported.
import time
import ./cameras { CameraDate }
import ./dates { Day, Span, allows }
import ./stamps { Stamp }

pub type Source =
  | told(line: Int)  // the owner's own date for this picture
  | occasion(name: Text, folder: Text?)
  | yearly_occasion(name: Text, date: Text, folder: Text?)
  | name(text: Text)
  | folder(name: Text, path: Text)
  | camera(CameraDate)
  | folder_mate(path: Text)  // a picture that shows which way their folder's date is read
  | neighbors(earlier: Text?, later: Text?)  // the paths of the pictures that bound this one
  | saved_on(Stamp)  // a file time that may be the day of the picture
  | saved_by(Stamp)  // a file time that only shows that the picture existed

pub data Clue { source: Source, readings: List<Span> } where readings.size > 0

pub type Effect = narrows | agrees | conflicts

pub data Finding { clue: Clue, effect: Effect }

pub type Estimate {
  pub readonly told: List<Span>,  // empty if the owner gave no date
  pub readonly readings: List<Span>,
  pub readonly findings: List<Finding>,
}
  claim @readings.size > 0

  // The owner's date wins. Other clues can choose among its readings, and do nothing more.
  claim @told.is_empty() or every span in @readings { @told.has(span) }

  // A day, and so a reading, is only ever missing because a clue on record rules it out.
  claim every day: Day {
    allows(@readings, day) or any finding in @findings {
      finding.effect is :narrows and not allows(finding.clue.readings, day)
    }
  }

// Says whether this estimate has the same date from the owner as an earlier one, and all its clues.
pub spec fn Estimate.continues(self, earlier: Estimate) -> Bool {
  @told == earlier.told and earlier.findings.is_prefix_of(@findings)
}

pub spec fn Estimate.has_clue(self, readings: [Span]) -> Bool {
  any finding in @findings { finding.clue.readings == readings }
}

pub fn Estimate.unknown() -> Estimate {
  Estimate { told: [], readings: [dates.any_time], findings: [] }
}

pub fn Estimate.from_owner(line: Int, readings: [Span]) -> Estimate {
  require readings.size > 0
  claim result.told == readings and result.readings == readings

  finding = Finding { clue: Clue { source: :told(line), readings }, effect: :narrows }
  Estimate { told: readings, readings, findings: [finding] }
}

// Narrows the estimate by a clue that's no stronger than those before it. A clue that leaves no day
// possible is recorded as a conflict, and changes nothing.
pub fn Estimate.weigh(edit self, take clue: Clue) {
  // Every clue is recorded, and it's a conflict exactly when it shares no day with the estimate.
  claim @findings.size == (old @findings).size + 1
    and @findings[..@findings.size - 1] == old @findings
  claim @findings[@findings.size - 1].clue == old clue
  claim (@findings[@findings.size - 1].effect is :conflicts)
    == are_apart(old @readings, (old clue).readings)
  claim if are_apart(old @readings, (old clue).readings) { @readings == old @readings }
  claim @told == old @told

  // A day is only lost if the clue rules it out, and no day is ever made up.
  claim every day: Int {
    if allows(old @readings, day) and allows((old clue).readings, day) { allows(@readings, day) }
  }

  claim every day: Int {
    if allows(@readings, day) { allows(old @readings, day) }
  }

  // Without a date from the owner, a clue that fits takes away all that it rules out.
  claim if @told.is_empty()
      and (old clue).source is not :saved_on(_) | :saved_by(_)
      and not are_apart(old @readings, (old clue).readings) {
    every day: Int {
      if allows(@readings, day) { allows((old clue).readings, day) }
    }
  }

  // A file time can drop a reading, or whole years from the end of one, but can't pick a day out of
  // it. The one exception is a lone file time when there's nothing else.
  claim if is_weak_file_time((old clue).source, old @findings) {
    every span in @readings {
      any before in old @readings { is_cut_by_years(span, before) }
    }
  }

  left = @left_by(clue)
  effect: Effect = if left.is_empty() {
    :conflicts
  } else if left == @readings {
    :agrees
  } else {
    :narrows
  }

  if effect is :narrows { @readings = left }
  @findings.push(Finding { clue, effect })
}

spec fn are_apart(readings: [Span], others: [Span]) -> Bool {
  every span in readings {
    every other in others { span.last < other.first or other.last < span.first }
  }
}

spec fn is_weak_file_time(source: Source, earlier: [Finding]) -> Bool {
  match source {
    :saved_on(stamp) => stamp.kind is not :lone or earlier.size > 0
    :saved_by(_) => true
    else => false
  }
}

spec fn is_cut_by_years(span: Span, before: Span) -> Bool {
  span == before
    or (span.first == before.first
      and not before.is_within_a_year()
      and time.Date.from_day_number(span.last).month == 12
      and time.Date.from_day_number(span.last).day == 31)
}

fn Estimate.left_by(self, clue: Clue) -> List<Span> {
  if not @told.is_empty() { return dates.supported(@readings, clue.readings) }
  match clue.source {
    :saved_on(stamp) if stamp.kind is :lone and @findings.is_empty() =>
      dates.common(@readings, clue.readings)
    // A file time is too weak to pick a day out of a reading, so it only takes away whole years.
    :saved_on(_) | :saved_by(_) => {
      latest = dates.hull(clue.readings).last
      dates.supported(@readings, clue.readings).map(span => span.up_to_year_of(latest))
    }
    else => dates.common(@readings, clue.readings)
  }
}

pub fn Estimate.would_narrow(self, clue: Clue) -> Bool { @left_by(clue) != @readings }

// Returns the days in the range that fit every clue that wasn't set aside. There may be none, since
// the range is kept wider than the clues under the owner's date, and beside a file time.
pub fn Estimate.fitting_days(self) -> List<Span> {
  claim every day: Int {
    allows(result, day) == (allows(@readings, day) and fits_all(@findings, day))
  }

  var days = copy @readings
  for finding in @findings {
    if finding.effect is :conflicts { continue }
    days = if finding.clue.source is :saved_on(stamp) {
      dates.common(days, [stamp.so_far()])
    } else {
      dates.common(days, finding.clue.readings)
    }
  }

  days
}

// Returns those days, or the whole range if there are none. That's shown as a conflict already.
pub fn Estimate.likely_days(self) -> List<Span> {
  claim every span in result { allows(@readings, span.last) }

  days = @fitting_days()
  if days.is_empty() { @readings } else { days }
}

// A file's time only says for sure that its picture wasn't taken later.
pub spec fn fits(clue: Clue, day: Int) -> Bool {
  match clue.source {
    :saved_on(stamp) => dates.no_start <= day <= stamp.day + 1
    else => allows(clue.readings, day)
  }
}

pub spec fn fits_all(findings: [Finding], day: Int) -> Bool {
  every finding in findings { finding.effect is :conflicts or fits(finding.clue, day) }
}

pub fn Estimate.has_start(self) -> Bool { @hull().first != dates.no_start }

pub fn Estimate.hull(self) -> Span { dates.hull(@readings) }

// A program that imports pictures may name them, or their folder, after the day of the import.
pub fn Estimate.is_on_copying_day(self) -> Bool {
  @told.is_empty() and @findings.any(finding => {
    finding.clue.source is :saved_by(stamp)
      and stamp.kind is :copied
      and @readings == [dates.only(stamp.day)]
  })
}

// Says whether the date rests on a judgment that could well be wrong.
pub fn Estimate.is_guess(self) -> Bool {
  if @readings == @told { return false }
  @is_on_copying_day() or @findings.any(finding => match finding.effect {
    :conflicts => true
    :agrees => false
    :narrows => finding.clue.source is :yearly_occasion(_, _, _)
      | :folder_mate(_)
      | :neighbors(_, _)
      | :saved_on(_)
  })
}
