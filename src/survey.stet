// Works out a date for each picture in a collection. This uses no ports.
import time
import ./estimates { Estimate }
import ./gather { Collection, Picture }
import ./names

// Something that's worth telling the owner, but isn't weighed.
pub type Remark =
  | about_copying(text: Text)  // a date in a name, such as "Backup 2015"

pub data Entry { picture: Picture, estimate: Estimate, remarks: List<Remark> = [] }

// The entries are in order of their folders and names.
pub data Survey { entries: List<Entry> = [] }

pub fn survey(collection: Collection, today: time.Date) -> Survey {
  var found = Survey {}
  for _, pictures in collection.pictures.group_by(picture => folder_of(picture.path)) {
    for picture in pictures.sorted_by(picture => names.sort_key(picture.path)) {
      found.entries.push(read_names(picture, names.read(names.stem(picture.path), today.year)))
    }
  }

  found
}

fn folder_of(path: Str) -> Text {
  (folder, name) = path.cut_last('/')
  if name is none { "" } else { folder }
}

fn read_names(picture: Picture, name: names.Name) -> Entry {
  var entry = Entry { picture, estimate: Estimate.unknown() }
  for mention in name.mentions {
    if mention.is_about_copying {
      entry.remarks.push(:about_copying(mention.text))
    } else {
      entry.estimate.weigh(estimates.Clue {
        source: :name(mention.text),
        readings: mention.readings,
      })
    }
  }

  entry
}
