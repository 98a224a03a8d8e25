import ./contents { ByteOrder, Contents }
import ./sample_files { Tags, segment, usual }

fn read_bytes(bytes: [u8]) -> Exif? {
  with Contents = contents.InMemory { bytes } { read(Region { start: 0, end: bytes.size }) }
}

test "the EXIF is found after any other segments" {
  thumbnail = Tags { taken: "1999:09:09 09:09:09" }.jpeg()
  others: List<List<u8>> = [
    [],
    [0xff, 0xff],
    [0xff, 0x01],
    segment(0xe0, "JFIF"),
    segment(0xe1, "http://ns.adobe.com/xap/1.0/"),
    segment(0xe2, thumbnail),
    segment(0xfe, ""),
    Tags { taken: none, model: "Editor" }.exif_segment(),
  ]

  tags = Tags { order: each(ByteOrder.all) }
  for first in others {
    for second in others { expect read_bytes(tags.jpeg(first + second)) == usual() }
  }
}

test "nothing is read after the image begins, or after a damaged segment" {
  stops: List<List<u8>> = [segment(0xda, ""), [0xff, 0xd9], [0xff, 0xe0, 0, 0], [0xff, 0xe0, 0, 1]]
  for stop in stops { expect read_bytes(Tags {}.jpeg(stop)) is none }
}

test "a JPEG that's cut off has its date if all of that is left" {
  bytes = Tags {}.jpeg()
  end_of_date = 2 + Tags {}.exif_segment().size
  for size in 0..bytes.size {
    expect read_bytes(bytes[..size]) == if size >= end_of_date { usual() } else { none }
  }
}

test "so has one whose EXIF is cut off after the date" {
  whole = concat([[0xff, 0xd8], segment(0xe1, concat(["Exif", [0, 0], Tags {}.tiff(), "more"]))])
  expect read_bytes(whole[..whole.size - 2]) == usual()
}
