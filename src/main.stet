// when-was FOLDER
//
// Asks the system for the pictures, the time and the time zone, and prints the survey's report
// or its labels.
import cli
import io
import system
import time
import zone
import ./cameras
import ./family_list { FamilyList }
import ./gather { Collection }
import ./labels
import ./report
import ./stamps { Circumstances, CrowdSize }
import ./survey

// Gives each picture in a folder an honest range of dates, and prints a timeline with the reasons.
data Options {
  folder: cli.File,  // the folder of pictures, which is never changed
  list: cli.File?,  // your dates and family occasions (FOLDER/dates.txt if you don't say)
  crowd: CrowdSize = stamps.usual_crowd,  // take N files saved within 5 minutes for a copy
  labels: Bool,  // print only a line for each picture: its label, its path, and ! if clues conflict
}

Options is cli.Cli {
  folder as "FOLDER", list as "--list FILE", crowd as "--crowd N", labels as "--labels"
}

fn complain(exit_code: u8, message: Str) -> u8 {
  io.report(exit_code, "when-was: {system.unquoted_line(message)}")
}

// It's fine to have no list, unless one was named.
fn read_list(options: Options, collection: Collection, today: time.Date) -> FamilyList {
  text = if options.list is some(file) {
    io.read_text(file.path())
  } else {
    io.read_text("{options.folder.path()}/dates.txt") catch io.Error { reason: :missing, .. } { "" }
  }

  paths = collection.pictures.map(picture => picture.path)
  family_list.parse(text, paths, today, cameras.among(collection.pictures))
}

fn main() -> u8 {
  // No file is ever written, renamed or removed.
  claim never uses files except [files.read]

  // What's printed is the whole report or all of the labels, of the survey made with her list.
  claim before survey.survey(_, used, _) { last read_list returned list and identical(list, used) }
  claim before report.report(shown, _) {
    last survey.survey returned made and identical(made, shown)
  }

  claim before labels.sheet(shown, _) {
    last survey.survey returned made and identical(made.entries, shown)
  }

  claim if result <= 1 { report.report called or labels.sheet called }
  claim every labels.sheet returned whole { result == 3 or io.printed() == whole.bytes }
  claim every report.report returned whole { result == 3 or io.printed() == whole.bytes }

  // It's the labels exactly when she asks for them.
  claim before report.report(_, _) { last cli.read<Options> returned asked and not asked.labels }
  claim before labels.sheet(_, _) { last cli.read<Options> returned asked and asked.labels }

  options = cli.read<Options>("when-was") catch e { return cli.report(e) }
  local_zone = zone.local(system.time_zone()) catch e { return complain(2, "{e}") }
  collection = gather.gather(options.folder.path()) catch e { return complain(2, "{e}") }
  today = local_zone.to_local(Clock.now()).date
  list = read_list(options, collection, today) catch e {
    match e {
      io.Error(failure) => return complain(2, "{failure}")
      family_list.Mistakes(mistakes) => {
        for mistake in mistakes.all {
          _ = complain(2, "line {mistake.line} of your list: {mistake.message()}")
        }

        return 2
      }
    }
  }

  found =
    survey.survey(collection, list, Circumstances { local_zone, today, crowd_size: options.crowd })
  text = if options.labels {
    labels.sheet(found.entries, today)
  } else {
    report.report(found, collection.omissions)
  }

  io.with_stdout(add => add(text)) catch e { return complain(3, "the report is incomplete: {e}") }

  if collection.is_complete() { 0 } else { complain(1, "some of the folder couldn't be read") }
}
