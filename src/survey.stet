// Works out a date for each picture in a collection. This uses no ports.
import time
import ./dates
import ./estimates { Clue, Estimate, Source }
import ./family_list { FamilyList }
import ./folders { Level }
import ./gather { Collection, Picture }
import ./names { Mention, Name }
import ./occasions { Occasion, Sighting }

// Something that's worth telling the owner, but isn't weighed.
pub type Remark =
  | about_copying(text: Text)  // a date in a name, such as "Backup 2015"
  | no_year(occasion: Text)

pub data Entry {
  picture: Picture,
  estimate: Estimate,
  remarks: List<Remark> = [],
  sightings: List<Sighting> = [],
}

// The entries are in order of their folders and names.
pub data Survey { entries: List<Entry> = [], unseen_occasions: List<Text> = [] }

pub fn survey(collection: Collection, list: FamilyList, today: time.Date) -> Survey {
  var found = Survey {}
  for folder, pictures in collection.pictures.group_by(picture => folders.parent(picture.path)) {
    levels = folders.levels(collection.top_name, folder, list.occasions, today.year)
    for picture in pictures.sorted_by(picture => names.sort_key(picture.path)) {
      name = names.read(names.stem(picture.path), today.year)
      found.entries.push(weigh_writing(picture, name, levels, list))
    }
  }

  seen = Set.of(found.entries.flat_map(entry => entry.sightings.map(sighting => sighting.occasion)))
  for at, occasion in list.occasions {
    if not seen.has(at) { found.unseen_occasions.push(occasion.name) }
  }

  found
}

// Weighs all that's written about a picture, strongest first.
fn weigh_writing(picture: Picture, name: Name, levels: [Level], list: FamilyList) -> Entry {
  estimate = if list.told.get(picture.path) is some(told) {
    Estimate.from_owner(told.line, told.readings)
  } else {
    Estimate.unknown()
  }

  var entry = Entry { picture, estimate, sightings: sightings_of(picture, levels, list.occasions) }
  for sighting in entry.sightings {
    occasion = list.occasions[sighting.occasion]
    if occasion.is_yearly { continue }
    entry.estimate.weigh(Clue {
      source: :occasion(occasion.name, sighting.folder),
      readings: occasion.readings,
    })
  }

  for mention in name.mentions { entry.weigh_mention(mention, :name(mention.text)) }
  for level in levels {
    for mention in level.mentions { entry.weigh_mention(mention, :folder(level.name)) }
  }

  entry.weigh_yearly_occasions(list.occasions)
  entry
}

fn sightings_of(picture: Picture, levels: [Level], listed: [Occasion]) -> List<Sighting> {
  in_name = occasions.sightings(listed, names.stem(picture.path), none)
  occasions.most_specific(listed, in_name + levels.flat_map(level => level.sightings))
}

fn Entry.weigh_yearly_occasions(edit self, listed: [Occasion]) {
  for sighting in @sightings {
    occasion = listed[sighting.occasion]
    if not occasion.is_yearly { continue }
    if @estimate.hull().first == dates.no_start {
      @remarks.push(:no_year(occasion.name))
    } else {
      @estimate.weigh(Clue {
        source: :yearly_occasion(occasion.name, sighting.folder),
        readings: occasion.readings,
      })
    }
  }
}

fn Entry.weigh_mention(edit self, mention: Mention, take source: Source) {
  if mention.is_about_copying {
    @remarks.push(:about_copying(mention.text))
  } else {
    @estimate.weigh(Clue { source, readings: mention.readings })
  }
}
