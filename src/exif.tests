import ./contents { Contents }
import ./sample_files { Tags, usual }

fn read_bytes(bytes: [u8]) -> Exif? {
  with Contents = contents.InMemory { bytes } { read(Region { start: 0, end: bytes.size }) }
}

test "a TIFF or a raw picture gives its date, in either byte order and either directory" {
  tags = Tags {
    order: each(ByteOrder.all),
    magic: each(42, 0x55, 0x4f52, 0x5352),
    is_flat: each(false, true),
  }

  expect read_bytes(tags.tiff()) == usual()
  expect read_bytes(Tags { ..tags, has_exposure: false }.tiff())
    == Exif { ..usual(), has_exposure: false }
  expect read_bytes(Tags { ..tags, magic: 41 }.tiff()) is none
}

test "no other date stands in for the date of taking" {
  expect read_bytes(Tags { taken: none, is_flat: each(false, true) }.tiff()) is none
}

test "a blank, impossible or damaged date is no date" {
  taken = each(
    "",
    "    :  :     :  :  ",
    "0000:00:00 00:00:00",
    "0000:01:02 00:00:00",
    "2004:02:30 10:00:00",
    "2004:13:01 10:00:00",
    "2004:06:14 25:00:00",
    "2004:06:14",
    "2004:06:1x 10:00:00",
    "2004:+6:14 10:00:00",
    "2004:06:145 10:00:00",
  )
  expect read_bytes(Tags { taken }.tiff()) is none
}

test "any real day is taken as written, whatever zone follows it" (date: time.Date) {
  if date.year == 0 { return }
  for zone in ["", "+09:00"] {
    taken = "{date.year.zero_pad(4)}:{date.month.zero_pad(2)}:{date.day.zero_pad(2)} 00:00:01{zone}"
    expect read_bytes(Tags { taken }.tiff())
      == Exif { ..usual(), day: date.day_number(), ms_since_midnight: 1000 }
  }
}

test "a file that's cut off before the end of its date has none" {
  bytes = Tags {}.tiff()
  for size in 0..bytes.size { expect read_bytes(bytes[..size]) is none }
}

test "a camera's name is its model without padding" {
  (model, name) = each(
    (" EOS 5D  \u{0}\u{0}junk", "EOS 5D"),
    ("D70", "D70"),
    ("D700", "D700"),
    ("a\nb", "a\nb"),
    ("", "unnamed"),
    ("      ", "unnamed"),
  )
  expect read_bytes(Tags { model, order: each(ByteOrder.all) }.tiff())?.camera == name
}

test "a model may be missing, or far too long" {
  expect read_bytes(Tags { model: none }.tiff())?.camera == "unnamed"
  expect read_bytes(Tags { model: "x".repeat(5000) }.tiff())?.camera == "x".repeat(4096)
}
