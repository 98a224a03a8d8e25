// Lays a survey out as text.
import ./cameras { Camera }
import ./entries { Entry }
import ./family_list
import ./file_paths { shown }
import ./gather { Omission }
import ./reasons { Reason }
import ./survey { Survey }
import ./timeline { Timeline, heading }
import ./wording

pub fn report(found: Survey, omissions: [Omission]) -> Text {
  // No picture is left out, and nor is its date or any of its reasons.
  claim every entry in found.entries {
    result.contains(picture_line(entry)) and result.contains(heading(entry))
  }

  claim every entry in found.entries {
    every reason in reasons.reasons(entry) { result.contains(reason_line(reason)) }
  }

  // Each picture whose clues disagree is also named among the conflicts.
  claim every entry in found.entries {
    if reasons.is_disputed(entry) { result.contains(conflict_line(entry)) }
  }

  Timeline { by_date, placed, unplaced } = Timeline.new(found.entries)
  disputed = by_date.filter(at => reasons.has_conflict(found.entries[at]))

  var text = "{found.entries.size.with_noun("picture", "pictures")}: {placed.size.with_commas()} on the timeline, "
  text.add(
    "{unplaced.size.with_commas()} not yet placed, {disputed.size.with_commas()} with conflicting clues.\n"
  )
  add_section(edit text, "COPYING DAYS", copying_days(found.entries))
  add_section(edit text, "CAMERAS", found.cameras.map(camera_line).join(""))
  add_section(edit text, "TIMELINE", under_headings(found.entries, placed))
  add_section(edit text, "NOT YET PLACED", under_headings(found.entries, unplaced))
  add_section(edit text, "CONFLICTING CLUES (marked ! above)", conflicts(found.entries, disputed))
  unseen = found.unseen_occasions.map(
    name => "  {shown(name)} is in your list, but no picture was matched to it.\n"
  )
  add_section(edit text, "LEFT OUT", (omissions.map(omission_line) + unseen).join(""))
  add_section(edit text, "WORTH ASKING ABOUT", questions_text(found))
  text
}

// Says whether a text still has all that an earlier one had.
spec fn keeps(text: [u8], earlier: [u8]) -> Bool {
  every part: Text {
    if earlier.contains(part) { text.contains(part) }
  }
}

fn add(edit text: Text, more: Str) {
  claim keeps(text, old text) and keeps(text, more) and text.contains(more)

  text.add(more)
}

fn add_section(edit text: Text, title: Str, body: Str) {
  claim keeps(text, old text) and keeps(text, body)

  if body.is_empty() { return }
  add(edit text, "\n== {title} ==\n\n")
  add(edit text, body)
}

fn conflicts(all: [Entry], disputed: [Int]) -> Text {
  claim every at in disputed {
    0 <= at < all.size and result.contains(conflict_line(all[at]))
  }

  var text = ""
  for at in disputed { add(edit text, conflict_line(all[at])) }
  text
}

fn conflict_line(entry: Entry) -> Text { "  {shown(entry.path)}, under \"{heading(entry)}\"\n" }

fn copying_days(all: [Entry]) -> Text {
  days = all.filter_map(entry => if entry.stamp.kind is :copied { entry.stamp.day } else { none })
  if days.is_empty() { return "" }
  var text =
    "Crowds of files were saved within minutes on these days, so their times are discounted.\n"
  for same in days.sorted().chunks_by(day => day) {
    text.add("  {wording.day_text(same[0])} ({same.size.with_noun("file", "files")})\n")
  }

  text
}

fn camera_line(camera: Camera) -> Text {
  var days = wording.day_text(camera.days.first)
  if camera.days.day_count() > 1 { days.add(" to {wording.day_text(camera.days.last)}") }
  "  {shown(camera.name)}: {camera.picture_count.with_noun("picture", "pictures")}, {days}\n"
}

// Each question is laid out as lines of the owner's list, so that she can copy it there.
fn questions_text(found: Survey) -> Text {
  if found.questions.is_empty() { return "" }
  var text =
    "  # Copy these lines to your list (dates.txt), and write what you remember after each =.\n"
  for question in found.questions {
    entry = found.entries[question.entry]
    others = question.helps.with_noun("other picture", "other pictures")
    text.add("\n  # This could help place {others}. So far: {heading(entry)}.\n")
    text.add("  {family_list.spelling(entry.path)} =\n")
  }

  text
}

fn under_headings(all: [Entry], order: [Int]) -> Text {
  claim every at in order {
    0 <= at < all.size
      and result.contains(picture_line(all[at]))
      and result.contains(heading(all[at]))
  }

  claim every at in order {
    every reason in reasons.reasons(all[at]) { result.contains(reason_line(reason)) }
  }

  var text = ""
  groups = order.chunks_by(at => heading(all[at]))
  for count, group in groups {
    invariant every done in groups[..count] {
      every at in done {
        0 <= at < all.size
          and text.contains(picture_line(all[at]))
          and text.contains(heading(all[at]))
          and every reason in reasons.reasons(all[at]) { text.contains(reason_line(reason)) }
      }
    }

    if not text.is_empty() { add(edit text, "\n") }
    add(edit text, heading(all[group[0]]))
    add(edit text, "\n")
    add(edit text, with_reasons(all, group))
  }

  prove every at in order {
    any group in groups { group.has(at) }
  }

  text
}

// Pictures that follow each other and have the same reasons share one copy of them.
fn with_reasons(all: [Entry], group: [Int]) -> Text {
  claim every at in group {
    0 <= at < all.size
      and result.contains(picture_line(all[at]))
      and every reason in reasons.reasons(all[at]) { result.contains(reason_line(reason)) }
  }

  var text = ""
  runs = group.chunks_by(at => reasons.reasons(all[at]))
  for count, alike in runs {
    invariant every done in runs[..count] {
      every at in done {
        0 <= at < all.size
          and text.contains(picture_line(all[at]))
          and every reason in reasons.reasons(all[at]) { text.contains(reason_line(reason)) }
      }
    }

    add(edit text, picture_lines(all, alike))
    add(edit text, reason_lines(reasons.reasons(all[alike[0]])))
  }

  prove every at in group {
    any alike in runs { alike.has(at) }
  }

  text
}

fn picture_lines(all: [Entry], alike: [Int]) -> Text {
  claim every at in alike {
    0 <= at < all.size and result.contains(picture_line(all[at]))
  }

  var text = ""
  for at in alike { add(edit text, picture_line(all[at])) }
  text
}

fn reason_lines(given: [Reason]) -> Text {
  claim every reason in given { result.contains(reason_line(reason)) }

  var text = ""
  for reason in given { add(edit text, reason_line(reason)) }
  text
}

fn picture_line(entry: Entry) -> Text { "  {shown(entry.path)}\n" }

fn reason_line(reason: Reason) -> Text {
  claim result.starts_with("      ! ") == reason.is_conflict and result.contains(reason.text)

  "      {if reason.is_conflict { "!" } else { "-" }} {reason.text}\n"
}

fn omission_line(omission: Omission) -> Text {
  match omission {
    :link(path) => "  {shown(path)} is a link, and wasn't followed.\n"
    :unreadable(path, why) => "  {shown(path)} couldn't be read: {why}.\n"
  }
}
