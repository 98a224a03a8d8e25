// when-was FOLDER
//
// Asks the system for the pictures, the time and the time zone, and prints the survey's report.
import cli
import io
import system
import zone
import ./gather
import ./report
import ./survey

// Gives each picture in a folder an honest range of dates, and prints a timeline with the reasons.
data Options {
  folder: cli.File,  // the folder of pictures, which is never changed
}

Options is cli.Cli { folder as "FOLDER" }

fn complain(exit_code: u8, message: Str) -> u8 {
  io.report(exit_code, "when-was: {system.unquoted_line(message)}")
}

fn main() -> u8 {
  options = cli.read<Options>("when-was") catch e { return cli.report(e) }
  local_zone = zone.local(system.time_zone()) catch e { return complain(2, "{e}") }
  collection = gather.gather(options.folder.path()) catch e { return complain(2, "{e}") }

  found = survey.survey(collection, local_zone.to_local(Clock.now()).date)
  text = report.report(found, collection.omissions)
  io.with_stdout(add => add(text)) catch e { return complain(3, "the report is incomplete: {e}") }

  if collection.is_complete() { 0 } else { complain(1, "some of the folder couldn't be read") }
}
