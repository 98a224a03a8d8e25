// Reads what a camera wrote about a picture. That's laid out as a TIFF file, whatever holds it.
import system
import time
import ./contents { ByteOrder, Region }
import ./dates { Day }

// The day and the time are as the camera's clock showed them.
pub data Exif { camera: Text, day: Day, ms_since_midnight: Int, has_exposure: Bool }

table Tag        | number: Int {
  model          | 0x0110
  exposure_time  | 0x829a
  exif_directory | 0x8769
  date_of_taking | 0x9003
}

// TIFF's own, and those that Panasonic's and Olympus's raw pictures have in its place.
const magic_numbers: [Int] = [42, 0x55, 0x4f52, 0x5352]

const field_size = 12
const ascii_type = 2

// Without this, a damaged length could make a name of the whole file.
const longest_text = 4096

type Tiff { whole: Region, order: ByteOrder }

// Returns none unless there's a date of taking.
pub fn read(whole: Region) -> Exif? {
  tiff = try Tiff.of(whole)
  first = try tiff.follow(whole, 4)

  // Some raw pictures have these fields in their first directory.
  directories = [tiff.exif_directory(first) else first, first]
  (date, time_of_day) = try (tiff.taken(directories[0]) else tiff.taken(directories[1]))
  Exif {
    camera: tiff.model(first) else "unnamed",
    day: date.day_number(),
    ms_since_midnight: time_of_day.ms_since_midnight(),
    has_exposure: directories.any(directory => tiff.field(directory, :exposure_time) is not none),
  }
}

fn Tiff.of(whole: Region) -> Tiff? {
  if not whole.has(0, "II") and not whole.has(0, "MM") { return none }
  order: ByteOrder = if whole.has(0, "II") { :little_endian } else { :big_endian }
  if magic_numbers.has(try whole.number(2, 2, order)) { Tiff { whole, order } } else { none }
}

// Goes to where the offset at this place points.
fn Tiff.follow(self, holder: Region, at: Int) -> Region? {
  @whole.after(try holder.number(at, 4, @order))
}

// A directory is a count and that many fields. A field is a tag, a type, a length and a value.
fn Tiff.field(self, directory: Region, tag: Tag) -> Region? {
  for place in 0..(try directory.number(0, 2, @order)) {
    field = try directory.part(2 + place * field_size, field_size)
    if field.number(0, 2, @order) == tag.number { return field }
  }

  none
}

fn Tiff.exif_directory(self, first: Region) -> Region? {
  @follow(try @field(first, :exif_directory), 8)
}

fn Tiff.text(self, directory: Region, tag: Tag) -> List<u8>? {
  field = try @field(directory, tag)
  if field.number(2, 2, @order) != ascii_type { return none }
  size = try field.number(4, 4, @order)
  value = try (if size <= 4 { field.after(8) } else { @follow(field, 8) })
  if size > value.size() { return none }

  var text = List<u8>()
  for at in 0..min(size, longest_text) {
    byte = try value.byte(at)
    if byte == 0 { break }
    text.push(byte)
  }

  text
}

// It's decoded as a path is, so that `names.shown` can show any of its bytes.
fn Tiff.model(self, first: Region) -> Text? {
  padded = try @text(first, :model)
  name = padded.trim_chars(" ")
  if name.is_empty() { none } else { system.decode_file_name(name) }
}

// Reads "2004:06:14 23:30:00".
fn Tiff.taken(self, directory: Region) -> (time.Date, time.TimeOfDay)? {
  text = try @text(directory, :date_of_taking)
  if text.get(10) != ' ' or [4, 7, 13, 16].any(at => text.get(at) != ':') { return none }
  places = [(0, 4), (5, 7), (8, 10), (11, 13), (14, 16), (17, 19)]
  numbers = places.filter_map(((start, end)) => {
    Int.of(try (try text.slice(start, end)).parse_digits(10))
  })

  [year, month, day, hour, minute, second] = numbers else return none
  if year == 0 { return none }
  (try time.Date.of(year, month, day), try time.TimeOfDay.of(hour, minute, second))
}
