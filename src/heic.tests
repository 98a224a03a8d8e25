import ./sample_files { Layout, Tags, usual }

fn read_bytes(bytes: [u8]) -> Exif? {
  with Contents = contents.InMemory { bytes } { read(Region { start: 0, end: bytes.size }) }
}

test "the EXIF is found in any layout" {
  (version, is_in_idat) = each((0, false), (1, false), (1, true), (2, false), (2, true))
  layout = Layout {
    version: u8(version),
    width: each(4, 8),
    has_base: each(false, true),
    is_in_idat,
    is_split: each(false, true),
    has_long_sizes: each(false, true),
  }

  expect read_bytes(Tags {}.heic(layout)) == usual()
}

test "the last box may leave out its size" {
  var bytes = Tags {}.heic(Layout { is_in_idat: true })
  name_at = bytes.find_bytes("meta") else panic("no such box")
  for edit byte in bytes[name_at - 4..name_at] { byte = 0 }
  expect read_bytes(bytes) == usual()
}

test "any brand of HEIC is read, but not an AVIF" {
  expect read_bytes(Tags {}.heic(Layout { brand: each("heix", "mif1") })) == usual()
  expect read_bytes(Tags {}.heic(Layout { brand: "avif" })) is none
}

test "a HEIC that's cut off before the end of its date has none" {
  bytes = Tags {}.heic()
  for size in 0..bytes.size { expect read_bytes(bytes[..size]) is none }
}
