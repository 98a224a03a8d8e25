// Says in plain words why a picture got its date.
import ./cameras { CameraDate, Correction, Doubt }
import ./dates { allows }
import ./entries { Entry, Remark }
import ./estimates { Clue, Finding, fits_all }
import ./file_paths { file_name, shown }
import ./wording { day_text, readings_text }

pub data Reason { text: Text, is_conflict: Bool = false }

pub fn reasons(entry: Entry) -> List<Reason> {
  // Each clue has its line, which is marked if the clue was set aside.
  claim result.size >= entry.estimate.findings.size
  claim every at, finding in entry.estimate.findings {
    result[at].is_conflict == (finding.effect is :conflicts)
      and result[at].text.starts_with(clue_text(finding.clue))
  }

  // So does each remark.
  claim every remark in entry.remarks { result.has(remark_reason(remark)) }

  // Something is marked exactly when the clues disagree.
  claim result.any(reason => reason.is_conflict) == is_disputed(entry)

  var all = entry.estimate.findings.map(finding_reason) + entry.remarks.map(remark_reason)
  if entry.estimate.is_on_copying_day() {
    all.push(Reason { text: "Its date is that same day, so it may only be the date of the copy." })
  }

  if entry.estimate.fitting_days().is_empty() {
    all.push(Reason { text: "No one day fits all of these clues.", is_conflict: true })
  }

  all
}

// Says whether one of the picture's reasons is marked.
pub fn has_conflict(entry: Entry) -> Bool {
  claim result == is_disputed(entry)

  reasons(entry).any(reason => reason.is_conflict)
}

// Says whether a clue was set aside, the picture is at odds with another, or no day fits all of its
// clues.
pub spec fn is_disputed(entry: Entry) -> Bool {
  (any finding in entry.estimate.findings { finding.effect is :conflicts })
    or (any remark in entry.remarks {
      remark is :out_of_order(_, _) | :still_out_of_order(_, _) | :read_differently(_, _)
    })
    or not any day: Int {
      allows(entry.estimate.readings, day) and fits_all(entry.estimate.findings, day)
    }
}

fn finding_reason(finding: Finding) -> Reason {
  says = clue_text(finding.clue)
  if finding.effect is not :conflicts and file_time_worth(finding.clue) is some(worth) {
    return Reason { text: "{says}, {worth}." }
  }

  if finding.effect is not :conflicts { return Reason { text: "{says}." } }
  Reason { text: "{says}. That doesn't fit, and was set aside.", is_conflict: true }
}

fn clue_text(clue: Clue) -> Text {
  date = if clue.source is :yearly_occasion(_, _, _) { "" } else { readings_text(clue.readings) }
  match clue.source {
    :occasion(name, folder) =>
      "{naming(folder)} mentions {shown(name)}, which your list puts at {date}"
    :yearly_occasion(name, each_year, folder) => "{naming(folder)} mentions {shown(name)}, which your list puts at {shown(each_year)} each year"
    :told(line) => "You gave it the date {date}, on line {line} of your list"
    :name(text) => if text == date {
      "Its name says {date}"
    } else {
      "Its name has \"{shown(text)}\", which is {date}"
    }
    :folder_mate(path) => "{neighbor_text(path)} shows that the folder's date means {date}"
    :folder(name, _) => "The folder \"{shown(name)}\" says {date}"
    :camera(inside) => camera_text(inside)
    :neighbors(earlier, later) =>
      "It's numbered {place_text(earlier, later)}, which suggests {date}"
    :saved_on(stamp) | :saved_by(stamp) => "The file was saved on {day_text(stamp.day)}"
  }
}

fn camera_text(date: CameraDate) -> Text {
  says = "The camera \"{shown(date.exif.camera)}\" says {day_text(date.exif.day)}"
  some(Correction { line, fault: :behind_by(_) }) = date.correction else return says
  place = if date.moved_day() is some(day) { "to {day_text(day)}" } else { "off the calendar" }
  "{says}, which line {line} of your list moves {place}"
}

fn doubt_text(date: CameraDate, doubt: Doubt) -> Text {
  match doubt {
    :named_as_scan => "the picture's name or folder speaks of scans"
    :no_exposure => "with no exposure time this looks like a scan"
    :old_print => "this looks like a photograph of an old print, from before 1990"
    :wrong_clock if date.correction is some(Correction { line, fault: :wrong }) =>
      "line {line} of your list says that its clock was wrong"
    :wrong_clock => "its clock seems to have been wrong"
  }
}

fn file_time_worth(clue: Clue) -> Str? {
  match clue.source {
    :saved_on(_) => "which may be the day it was taken"
    :saved_by(stamp) if stamp.kind is :copied =>
      "a copying day, which only shows that it existed by then"
    :saved_by(_) => "which only shows that it existed by then"
    else => none
  }
}

fn neighbor_text(path: Str) -> Text { shown(file_name(path)) }

fn place_text(earlier: Text?, later: Text?) -> Text {
  var sides = List<Text>()
  if earlier is some(path) { sides.push("after {neighbor_text(path)}") }
  if later is some(path) { sides.push("before {neighbor_text(path)}") }
  sides.join(" and ")
}

fn naming(folder: Text?) -> Text {
  if folder is some(name) { "The folder \"{shown(name)}\"" } else { "Its name" }
}

fn remark_reason(remark: Remark) -> Reason {
  claim result.is_conflict
    == (remark is :out_of_order(_, _) | :still_out_of_order(_, _) | :read_differently(_, _))

  match remark {
    :out_of_order(earlier, later) => Reason {
      text: "{neighbor_text(earlier)} is numbered before {neighbor_text(later)} but dated after it, "
        + "so the numbers between them aren't used.",
      is_conflict: true,
    }
    :still_out_of_order(earlier, later) => Reason {
      text: "{neighbor_text(earlier)} is numbered before {neighbor_text(later)}, "
        + "but their other clues put it after.",
      is_conflict: true,
    }
    :read_differently(readings, paths) => Reason {
      text: "{paths.map(path => shown(path)).join(" and ")} share one date, "
        + "{readings_text(readings)}, but their other clues disagree on which it is.",
      is_conflict: true,
    }
    :wrong_clock(day) => Reason {
      text: "The file's time, {day_text(day)}, is from a clock that was wrong.",
    }
    :unreadable(why) => Reason { text: "It couldn't be opened to look for a date inside: {why}." }
    :camera_unused(date, doubt) => Reason {
      text: "{camera_text(date)}, but {doubt_text(date, doubt)}, so that date isn't used.",
    }
    :no_year(name) => Reason { text: "It looks like {shown(name)}, but nothing says which year." }
    :near_miss(name) => Reason {
      text: "It may not be {shown(name)} itself, so that date isn't used.",
    }
    :about_copying(text) => Reason {
      text: "\"{shown(text)}\" looks like the date of a scan or a backup, so it's not used.",
    }
  }
}
