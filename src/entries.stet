// Gathers the clues that belong to one picture, and weighs them in order of strength.
import ./dates
import ./estimates { Clue, Estimate, Source }
import ./family_list { FamilyList }
import ./folders { Level }
import ./names { Mention, Name }
import ./occasions { Sighting }
import ./stamps { Stamp }

// Something that's worth telling the owner, but isn't weighed.
pub type Remark =
  | about_copying(text: Text)  // a date in a name, such as "Backup 2015"
  | no_year(occasion: Text)
  | near_miss(occasion: Text)  // A name has all of its words, but doesn't mention it.
  | wrong_clock(day: dates.Day)
  | out_of_order(earlier: Text, later: Text)        // the paths of two pictures in its run
  | still_out_of_order(earlier: Text, later: Text)  // the same, found once every clue was weighed

pub data Entry {
  path: Text,
  counter: names.Counter?,
  stamp: Stamp,
  estimate: Estimate,
  sightings: List<Sighting>,
  remarks: List<Remark> = [],
  yearly: List<Clue> = [],  // These wait until the year is known.
  is_finished: Bool = false,
}

// Weighs all that's written about a picture.
pub fn Entry.new(path: Str, stamp: Stamp, name: Name, levels: [Level], list: FamilyList) -> Entry {
  estimate = if list.told.get(path) is some(told) {
    Estimate.from_owner(told.line, told.readings)
  } else {
    Estimate.unknown()
  }

  var matches = occasions.search(list.occasions, names.stem(path), none)
  for level in levels { matches.add(level.matches) }
  sightings = occasions.most_specific(list.occasions, matches.sightings)
  var entry = Entry { path, counter: name.counter, stamp, estimate, sightings }
  if sightings.is_empty() {
    for at in matches.near_misses { entry.remarks.push(:near_miss(list.occasions[at].name)) }
  }

  for sighting in sightings {
    occasion = list.occasions[sighting.occasion]
    readings = occasion.readings
    if occasion.is_yearly {
      entry.yearly.push(Clue {
        source: :yearly_occasion(occasion.name, occasion.date, sighting.folder),
        readings,
      })
    } else {
      entry.estimate.weigh(Clue { source: :occasion(occasion.name, sighting.folder), readings })
    }
  }

  for mention in name.mentions { entry.weigh_mention(mention, :name(mention.text)) }
  for level in levels {
    for mention in level.mentions {
      entry.weigh_mention(mention, :folder(level.name, level.path))
    }
  }

  entry
}

fn Entry.weigh_mention(edit self, mention: Mention, take source: Source) {
  if mention.is_about_copying {
    @remarks.push(:about_copying(mention.text))
  } else {
    @estimate.weigh(Clue { source, readings: mention.readings })
  }
}

// Says whether the file's time may stand as the picture's date. That's only when nothing is
// written.
pub fn Entry.can_go_by_file_time(self) -> Bool {
  @stamp.kind is :lone
    and @estimate.findings.is_empty()
    and not @is_copy_of_older()
    and @yearly.all(clue => clue.readings.any(span => span.has(@stamp.day)))
}

pub fn Entry.is_older_than_its_file(self) -> Bool { @estimate.hull().last + 1 < @stamp.day }

fn Entry.is_copy_of_older(self) -> Bool {
  names.mentions_scanning(@path) or @remarks.any(remark => remark is :about_copying(_))
}

pub fn Entry.go_by_file_time(edit self) {
  @estimate.weigh(Clue { source: :saved_on(@stamp), readings: [dates.only(@stamp.day)] })
  @weigh_yearly_occasions()
  @is_finished = true
}

// Weighs the weakest clues, if that hasn't been done.
pub fn Entry.finish(edit self) {
  if @is_finished { return }
  @weigh_file_time()
  @weigh_yearly_occasions()
  @is_finished = true
}

fn Entry.weigh_file_time(edit self) {
  if @stamp.kind is :wrong_clock { return @remarks.push(:wrong_clock(@stamp.day)) }
  is_near = @estimate.readings.any(span => span.has(@stamp.day) and span.day_count() <= 366)
  if @stamp.kind is :lone and is_near and not @is_copy_of_older() {
    @estimate.weigh(Clue { source: :saved_on(@stamp), readings: [dates.only(@stamp.day)] })
  } else {
    @estimate.weigh(Clue { source: :saved_by(@stamp), readings: [@stamp.so_far()] })
  }
}

fn Entry.weigh_yearly_occasions(edit self) {
  for clue in replace(edit @yearly, []) {
    if @estimate.has_start() {
      @estimate.weigh(clue)
    } else if clue.source is :yearly_occasion(name, _, _) {
      @remarks.push(:no_year(name))
    }
  }
}
