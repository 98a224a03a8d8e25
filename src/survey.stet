// Works out a date for each picture in a collection. This uses no ports.
import ./entries { Entry }
import ./family_list { FamilyList }
import ./folder_mates
import ./folders
import ./gather { Collection }
import ./names
import ./numbering
import ./questions { Group, Question }
import ./runs
import ./stamps { Circumstances }

// The entries are in order of their folders and names.
pub data Survey { entries: List<Entry>, questions: List<Question>, unseen_occasions: List<Text> }

pub fn survey(collection: Collection, list: FamilyList, given: Circumstances) -> Survey {
  var all = read_entries(collection, list, given)
  numbered = numbered_runs(all)
  in_a_run = Set.of(numbered.flat_map(run => run))
  for at, edit entry in all {
    if entry.can_go_by_file_time() and not in_a_run.has(at) { entry.go_by_file_time() }

    // A picture that has a date settles it now, for its neighbors to use. The rest wait for theirs.
    if entry.estimate.has_start() { entry.finish() }
  }

  open_folders = folder_mates.settle(edit all)
  var stretches = List<List<Int>>()
  for run in numbered { stretches.append(runs.place(edit all, run)) }
  for edit entry in all { entry.finish() }
  for stretch in stretches { runs.check_order(edit all, stretch) }

  groups = stretches.map(members => Group.of_stretch(all, members))
    + open_folders.map(members => Group.of_folder(members))
  Survey {
    questions: questions.choose(all, groups),
    unseen_occasions: unseen_occasions(all, list),
    entries: all,
  }
}

// Returns an entry for each picture, with its written clues weighed.
fn read_entries(collection: Collection, list: FamilyList, given: Circumstances) -> List<Entry> {
  this_year = Int(given.today.year)
  pictures = collection.pictures.sorted_by(picture => {
    (folders.parent(picture.path), names.sort_key(names.stem(picture.path)))
  })

  by_folder = pictures.chunks_by(picture => folders.parent(picture.path))
  own_names = by_folder.flat_map(in_folder => {
    numbering.read_together(in_folder.map(picture => names.stem(picture.path)), this_year)
  })

  times = stamps.stamps(pictures, own_names.map(name => name.exact_day()), given)

  var all = List<Entry>()
  for in_folder in by_folder {
    folder = folders.parent(in_folder[0].path)
    levels = folders.levels(collection.top_name, folder, list.occasions, this_year)
    for picture in in_folder {
      all.push(Entry.new(picture.path, times[all.size], own_names[all.size], levels, list))
    }
  }

  all
}

fn numbered_runs(all: [Entry]) -> List<List<Int>> {
  var found = List<List<Int>>(), start = 0
  for in_folder in all.chunks_by(entry => folders.parent(entry.path)) {
    for run in numbering.runs(in_folder.map(entry => entry.counter)) {
      found.push(run.map(at => start + at))
    }

    start += in_folder.size
  }

  found
}

fn unseen_occasions(all: [Entry], list: FamilyList) -> List<Text> {
  seen = Set.of(all.flat_map(entry => entry.sightings.map(sighting => sighting.occasion)))
  var unseen = List<Text>()
  for at, occasion in list.occasions {
    if not seen.has(at) { unseen.push(occasion.name) }
  }

  unseen
}
