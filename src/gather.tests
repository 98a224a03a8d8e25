import system { Disk, FakeDisk, Fs }
import unix { FileControl }
import ./sample_files { Tags }

with Fs, Disk, FileInfo, FileControl = FakeDisk.new()

fn paths(found: Collection) -> List<Text> { found.pictures.map(picture => picture.path) }

test "finds pictures at any depth, and nothing else" {
  for path in ["a.JPG", "b/c/d.png", "b/list.txt", "b/._d.jpg", ".thumbnails/e.png"] {
    Fs.files["1998/{path}"] = []
  }

  time = system.FileTime.from_seconds(900_000_000)
  file_details.set_times("1998/a.JPG", time, time)
  found = gather("1998")
  expect found.top_name == "1998"
  expect paths(found) == ["a.JPG", "b/c/d.png"]
  expect found.pictures[0].modified == time.moment()
  expect found.omissions.is_empty()
}

test "a link is listed and not followed, unless it's the top folder" {
  Fs.files["real/a.jpg"] = []
  file_details.make_symlink(".", "real/loop")
  file_details.make_symlink("real", "shortcut")
  found = gather("shortcut")
  expect paths(found) == ["a.jpg"]
  expect found.omissions == [:link("loop")] and found.is_complete()
}

test "goes on past a locked folder, and keeps a locked picture" {
  for path in ["locked/a.jpg", "open/b.jpg"] { Fs.files["top/{path}"] = [] }
  file_details.chmod("top/locked", 0)
  file_details.chmod("top/open/b.jpg", 0)
  found = gather("top")
  expect paths(found) == ["open/b.jpg"]
  expect found.omissions == [:unreadable("locked", "access is denied")]
  expect not found.is_complete()
}

test "a missing top folder fails" { expect gather("top") fails io.Error { reason: :missing, .. } }

test "reads the date inside each picture" {
  Fs.files["top/a.png"] = Tags {}.jpeg()
  Fs.files["top/b.jpg"] = []
  found = gather("top")
  expect found.pictures.map(picture => picture.inside) == [:dated(sample_files.usual()), :no_date]
  expect found.is_complete()
}

test "keeps a picture that a failing disk can't read" {
  for path in ["a.jpg", "b.jpg"] { Fs.files["top/{path}"] = Tags {}.jpeg() }
  Disk.read_at.answer_next(:failed(:other))
  found = gather("top")
  expect found.pictures.map(picture => picture.inside) is [:unreadable(_), :dated(_)]
  expect not found.is_complete()
}
