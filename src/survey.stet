// Works out a date for each picture in a collection. This uses no ports.
import time
import ./estimates { Clue, Estimate, Source }
import ./family_list { FamilyList }
import ./folders { Level }
import ./gather { Collection, Picture }
import ./names { Mention, Name }

// Something that's worth telling the owner, but isn't weighed.
pub type Remark =
  | about_copying(text: Text)  // a date in a name, such as "Backup 2015"

pub data Entry { picture: Picture, estimate: Estimate, remarks: List<Remark> = [] }

// The entries are in order of their folders and names.
pub data Survey { entries: List<Entry> = [] }

pub fn survey(collection: Collection, list: FamilyList, today: time.Date) -> Survey {
  var found = Survey {}
  for folder, pictures in collection.pictures.group_by(picture => folders.parent(picture.path)) {
    levels = folders.levels(collection.top_name, folder, today.year)
    for picture in pictures.sorted_by(picture => names.sort_key(picture.path)) {
      name = names.read(names.stem(picture.path), today.year)
      found.entries.push(weigh_writing(picture, name, levels, list))
    }
  }

  found
}

// Weighs all that's written about a picture, strongest first.
fn weigh_writing(picture: Picture, name: Name, levels: [Level], list: FamilyList) -> Entry {
  estimate = if list.told.get(picture.path) is some(told) {
    Estimate.from_owner(told.line, told.readings)
  } else {
    Estimate.unknown()
  }

  var entry = Entry { picture, estimate }
  for mention in name.mentions { entry.weigh_mention(mention, :name(mention.text)) }
  for level in levels {
    for mention in level.mentions { entry.weigh_mention(mention, :folder(level.name)) }
  }

  entry
}

fn Entry.weigh_mention(edit self, mention: Mention, take source: Source) {
  if mention.is_about_copying {
    @remarks.push(:about_copying(mention.text))
  } else {
    @estimate.weigh(Clue { source, readings: mention.readings })
  }
}
