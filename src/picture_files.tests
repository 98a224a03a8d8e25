import system { Disk, FakeDisk, Fs }
import unix { FileControl, FileInfo }
import ./sample_files { Layout, Tags, segment, usual }

with Fs, Disk, FileInfo, FileControl = FakeDisk.new()

fn read_saved(bytes: [u8], page_limit: Size = most_pages) -> Exif? {
  Fs.files["a.png"] = bytes
  read(io.open("a.png"), bytes.size, page_limit)
}

test "each kind of picture is known by its contents" {
  for bytes in [Tags {}.jpeg(), Tags {}.heic(), Tags {}.tiff()] {
    expect read_saved(bytes) == usual()
  }

  expect read_saved([]) is none
  expect read_saved(concat(["GIF89a", Tags {}.jpeg()])) is none
}

test "a date is found wherever a page ends" {
  for padding in page_size - 220..page_size {
    expect read_saved(Tags {}.jpeg(segment(0xfe, "x".repeat(padding)))) == usual()
  }
}

test "what's skipped isn't read" {
  large = segment(0xe2, "x".repeat(60_000))
  expect read_saved(Tags {}.jpeg(large + large) + large, page_limit: 3) == usual()
}

test "the search gives up on endless padding" {
  bytes = Tags {}.jpeg(List.filled(3 * page_size, u8(0xff)))
  expect read_saved(bytes, page_limit: 4) == usual()
  expect read_saved(bytes, page_limit: 3) is none
}

test "with any one byte at an extreme, a picture has its own day or none" {
  tags = Tags {}
  odd = Layout { version: 2, width: 8, is_in_idat: true, is_split: true, has_long_sizes: true }
  for sound in [tags.jpeg(), tags.tiff(), tags.heic(), tags.heic(odd)] {
    for at, byte in sound {
      for damage in [0, 1, 0x7f, 0xff] {
        var bytes = copy sound
        bytes[at] = u8(damage)
        found = search_bytes(bytes)
        expect found?.day == usual().day or (found is none and damage != byte)
      }
    }
  }
}
