// Lays a survey out as text.
import ./dates
import ./entries { Entry }
import ./family_list
import ./gather { Omission }
import ./names { shown }
import ./reasons { Reason }
import ./survey { Survey }
import ./wording

pub fn report(found: Survey, omissions: [Omission]) -> Text {
  order = in_time_order(found.entries)
  placed = order.filter(at => is_placed(found.entries[at]))
  unplaced = order.filter(at => not is_placed(found.entries[at]))
  disputed =
    order.filter(at => reasons.reasons(found.entries[at]).any(reason => reason.is_conflict))

  var text = "{found.entries.size.with_noun("picture", "pictures")}: {placed.size.with_commas()} on the timeline, "
  text.add(
    "{unplaced.size.with_commas()} not yet placed, {disputed.size.with_commas()} with conflicting clues.\n"
  )
  add_section(edit text, "COPYING DAYS", copying_days(found.entries))
  add_section(edit text, "TIMELINE", by_date(found.entries, placed))
  add_section(edit text, "NOT YET PLACED", by_date(found.entries, unplaced))
  add_section(
    edit text,
    "CONFLICTING CLUES (marked ! above)",
    disputed
      .map(at => {
        "  {shown(found.entries[at].path)}, under \"{heading(found.entries[at])}\"\n"
      })
      .join(""),
  )
  unseen = found.unseen_occasions.map(
    name => "  {shown(name)} is in your list, but no picture was matched to it.\n"
  )
  add_section(edit text, "LEFT OUT", (omissions.map(omission_line) + unseen).join(""))
  add_section(edit text, "WORTH ASKING ABOUT", questions_text(found))
  text
}

fn add_section(edit text: Text, title: Str, body: Str) {
  if not body.is_empty() { text.add("\n== {title} ==\n\n{body}") }
}

fn copying_days(all: [Entry]) -> Text {
  days = all.filter_map(entry => if entry.stamp.kind is :copied { entry.stamp.day } else { none })
  if days.is_empty() { return "" }
  var text =
    "Crowds of files were saved within minutes on these days, so their times are discounted.\n"
  for same in days.sorted().chunks_by(day => day) {
    text.add("  {wording.day_text(same[0])} ({same.size.with_noun("file", "files")})\n")
  }

  text
}

// Each question is laid out as lines of the owner's list, so that she can copy it there.
fn questions_text(found: Survey) -> Text {
  if found.questions.is_empty() { return "" }
  var text =
    "  # Copy these lines to your list (dates.txt), and write what you remember after each =.\n"
  for question in found.questions {
    entry = found.entries[question.entry]
    others = question.helps.with_noun("other picture", "other pictures")
    text.add("\n  # This could help place {others}. So far: {heading(entry)}.\n")
    text.add("  {family_list.spelling(entry.path)} =\n")
  }

  text
}

fn is_placed(entry: Entry) -> Bool {
  whole = entry.estimate.hull()
  whole.first != dates.no_start and whole.last != dates.no_end
}

// Returns the entries' positions, by their earliest days. That keeps a run in its order. The
// pictures that have no earliest day come last.
fn in_time_order(all: [Entry]) -> List<Int> {
  keys = all.map(entry => {
    whole = entry.estimate.hull()
    is_open = whole.first == dates.no_start
    (is_open, whole.first, whole.last, heading(entry))
  })

  var order = List.filled_by(all.size, at => Int(at))
  order.sort_with((a, b) => keys[a] < keys[b])
  order
}

fn heading(entry: Entry) -> Text {
  date = wording.readings_text(entry.estimate.readings)
  if entry.estimate.is_guess() { "{date} (probably)" } else { date }
}

// Pictures that follow each other and have the same reasons share one copy of them.
fn by_date(all: [Entry], order: [Int]) -> Text {
  var text = ""
  for group in order.chunks_by(at => heading(all[at])) {
    if not text.is_empty() { text.add("\n") }
    text.add("{heading(all[group[0]])}\n")
    for alike in group.chunks_by(at => reasons.reasons(all[at])) {
      for at in alike { text.add("  {shown(all[at].path)}\n") }
      for reason in reasons.reasons(all[alike[0]]) { text.add(reason_line(reason)) }
    }
  }

  text
}

fn reason_line(reason: Reason) -> Text {
  "      {if reason.is_conflict { "!" } else { "-" }} {reason.text}\n"
}

fn omission_line(omission: Omission) -> Text {
  match omission {
    :link(path) => "  {shown(path)} is a link, and wasn't followed.\n"
    :unreadable(path, why) => "  {shown(path)} couldn't be read: {why}.\n"
  }
}
