// Works out a date for each picture in a collection. This uses no ports.
import ./cameras { Camera }
import ./entries { Entry, all_continue }
import ./family_list { FamilyList }
import ./folder_mates
import ./folders
import ./gather { Collection, Picture }
import ./names { Name }
import ./numbering
import ./questions { Group, Question }
import ./runs
import ./stamps { Circumstances, CrowdSize }
import ./file_paths

// The entries are in order of their folders and names.
pub data Survey {
  entries: List<Entry>,
  cameras: List<Camera>,
  questions: List<Question>,
  unseen_occasions: List<Text>,
}

spec fn stands_for(entry: Entry, picture: Picture) -> Bool {
  entry.path == picture.path and entry.accounts_for(picture.inside)
}

pub fn survey(collection: Collection, list: FamilyList, given: Circumstances) -> Survey {
  // Every picture is there, with what was found inside it and the date that her list gives it.
  claim every picture in collection.pictures {
    any entry in result.entries { stands_for(entry, picture) }
  }

  claim every entry in result.entries { entry.has_her_date(list) }

  // No written clue is dropped on the way.
  claim all_continue(result.entries, read_entries(collection, list, given))

  var all = read_entries(collection, list, given)
  spec written = all
  numbered = numbered_runs(all)
  in_a_run = Set.of(numbered.flat_map(run => run))
  for at, edit entry in all {
    if entry.can_go_by_file_time() and not in_a_run.has(at) { entry.go_by_file_time() }

    // A picture that has a date settles it now, for its neighbors to use. The rest wait for theirs.
    if entry.estimate.has_start() { entry.finish() }
  }

  open_folders = folder_mates.settle(edit all)
  var streaks = List<List<Int>>()
  for run in numbered { streaks.append(runs.place(edit all, run)) }
  for edit entry in all { entry.finish() }
  for streak in streaks { runs.check_order(edit all, streak) }
  prove all_continue(all, written)
  folder_mates.check_agreement(edit all, list.occasions)

  groups = streaks.map(members => Group.of_streak(all, members))
    + open_folders.map(members => Group.of_folder(members))
  Survey {
    cameras: cameras.among(collection.pictures),
    questions: questions.choose(all, groups),
    unseen_occasions: unseen_occasions(all, list),
    entries: all,
  }
}

// Returns an entry for each picture, with its written clues and the date inside it weighed.
fn read_entries(collection: Collection, list: FamilyList, given: Circumstances) -> List<Entry> {
  claim every picture in collection.pictures {
    any entry in result { stands_for(entry, picture) }
  }

  claim every entry in result { entry.has_her_date(list) }

  this_year = Int(given.today.year)
  pictures = collection.pictures.sorted_by(picture => {
    (file_paths.parent(picture.path), file_paths.sort_key(file_paths.stem(picture.path)))
  })

  by_folder = pictures.chunks_by(picture => file_paths.parent(picture.path))
  own_names = by_folder.flat_map(in_folder => {
    numbering.read_together(in_folder.map(picture => file_paths.stem(picture.path)), this_year)
  })

  var all = List<Entry>()
  for count, in_folder in by_folder {
    invariant every done in by_folder[..count] {
      every picture in done {
        any entry in all { stands_for(entry, picture) }
      }
    }

    folder = file_paths.parent(in_folder[0].path)
    levels = folders.levels(collection.top_name, folder, list.occasions, this_year)
    for at, picture in in_folder {
      invariant every done in by_folder[..count] {
        every other in done {
          any entry in all { stands_for(entry, other) }
        }
      }

      invariant every other in in_folder[..at] {
        any entry in all { stands_for(entry, other) }
      }

      stamp = stamps.stamp_alone(picture, given)
      var entry = Entry.new(picture.path, stamp, own_names[all.size], levels, list)
      entry.weigh_inside(picture.inside, list, given.today)
      all.push(entry)
    }
  }

  prove every picture in pictures {
    any in_folder in by_folder {
      any other in in_folder { other == picture }
    }
  }

  mark_copies(edit all, pictures, own_names, given.crowd_size)
  all
}

// This has to wait until it's known which cameras' days are used.
fn mark_copies(edit all: [Entry], pictures: [Picture], own_names: [Name], crowd_size: CrowdSize) {
  own_days = List.filled_by(all.size, at => {
    camera_day = all[at].camera_day()
    if camera_day == all[at].stamp.day { camera_day } else { own_names[at].exact_day() }
  })

  times = stamps.with_copying_days(pictures, all.map(entry => entry.stamp), own_days, crowd_size)
  for at, edit entry in all { entry.stamp = times[at] }
}

fn numbered_runs(all: [Entry]) -> List<List<Int>> {
  var found = List<List<Int>>(), start = 0
  for in_folder in all.chunks_by(entry => file_paths.parent(entry.path)) {
    for run in numbering.runs(in_folder.map(entry => entry.counter)) {
      found.push(run.map(at => start + at))
    }

    start += in_folder.size
  }

  found
}

fn unseen_occasions(all: [Entry], list: FamilyList) -> List<Text> {
  seen = Set.of(all.flat_map(entry => entry.sightings.map(sighting => sighting.occasion)))
  var unseen = List<Text>()
  for at, occasion in list.occasions {
    if not seen.has(at) { unseen.push(occasion.name) }
  }

  unseen
}
