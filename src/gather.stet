// Finds the pictures below a folder, asks the system for their times, and reads the dates inside.
import file_details
import file_trees
import io
import system
import unix { FileInfo }
import ./exif { Exif }
import ./picture_files
import ./file_paths

pub type Inside = no_date | dated(Exif) | unreadable(why: Text)

pub data Picture {
  path: Text,  // below the top folder
  modified: Moment,
  created: Moment? = none,  // when the file came to this disk, if the disk keeps that
  inside: Inside = :no_date,
}

pub type Omission = link(path: Text) | unreadable(path: Text, why: Text)

pub data Collection {
  top_name: Text,  // the top folder's own name, which is a clue like any other folder's
  pictures: List<Picture> = [],
  omissions: List<Omission> = [],
}

pub fn Collection.is_complete(self) -> Bool {
  @omissions.all(omission => omission is :link(_))
    and @pictures.all(picture => picture.inside is not :unreadable(_))
}

// Fails only if the top folder can't be read.
pub fn gather(top: Path) -> Collection {
  folder = io.Folder.open_to_read(top)
  var found = Collection { top_name: io.real_path(top).cut_last('/').1 else "" }
  file_trees.walk_in(folder, entry => {
    // Hidden folders hold thumbnails and trash, and a Mac leaves a ._ file beside each picture.
    if entry.name.starts_with(".") { return :skip }
    found.visit(entry) catch e { found.omit(entry, e.reason) }
    :enter
  })

  found
}

fn Collection.visit(edit self, entry: file_trees.WalkEntry) {
  if entry.event is :failed(e) { @omit(entry, e) }
  if entry.event is :found(:link) { @omissions.push(:link(path_of(entry))) }
  if entry.event is not :found(:file) { return }
  path = path_of(entry)
  if not file_paths.is_picture(path) { return }

  details = file_trees.metadata_of(entry) else return  // It has just been removed.
  var picture = Picture { path, modified: details.modified.moment() }
  picture.look_inside(entry, details.size) catch e { picture.inside = :unreadable("{e.reason}") }
  @pictures.push(picture)
}

fn Picture.look_inside(edit self, entry: file_trees.WalkEntry, size: Size) {
  file = file_trees.open_entry(entry) else fail file_trees.error_at(entry, :missing)
  @created = birth_time(file)
  if picture_files.read(file, size) is some(found) { @inside = :dated(found) }
}

fn Collection.omit(edit self, entry: file_trees.WalkEntry, reason: system.FsError) {
  @omissions.push(:unreadable(path_of(entry), "{reason}"))
}

fn path_of(entry: file_trees.WalkEntry) -> Text { system.decode_file_name(entry.relative_path) }

// The system only tells this of an open file. One that we may not open still has its other time.
fn birth_time(file: io.File) -> Moment? {
  match FileInfo.id_of(file.handle) {
    :ok(identity) => system.FileTime.from_nanos(try identity.created).moment()
    :unsupported => none
    :failed(reason) => fail file.error(reason)
  }
}
