// Makes the bytes of pictures for tests.
import ./contents { ByteOrder, Contents }
import ./exif { Exif }
import ./samples

pub data InMemory { bytes: List<u8> }

pub InMemory is Contents {
  fn byte(self, at: Size) -> u8? { @bytes.get(at) }
}

pub fn number(value: Int, width: Size, order: ByteOrder = :big_endian) -> List<u8> {
  bytes = List.filled_by(width, at => u8.wrap(value >> (8 * at)))
  if order is :big_endian { bytes.reversed() } else { bytes }
}

// What's written in a picture. It always has dates of last change and of digitizing too.
pub data Tags {
  taken: Text? = "2004:06:14 23:30:00",
  model: Text? = "PowerShot A70",
  has_exposure: Bool = true,
  order: ByteOrder = :little_endian,
  magic: Int = 42,
  is_flat: Bool = false,  // All of the fields are in the first directory.
}

// What the usual tags say.
pub fn usual() -> Exif {
  Exif {
    camera: "PowerShot A70",
    day: samples.day("2004-06-14"),
    ms_since_midnight: (23h + 30m).ms(),
    has_exposure: true,
  }
}

data Field { tag: Int, kind: Int, count: Int, value: List<u8> }

fn text_field(tag: Int, text: Str) -> Field {
  Field { tag, kind: 2, count: text.size + 1, value: concat([text, [0]]) }
}

// The date of taking is the last thing in the file.
pub fn Tags.tiff(self) -> List<u8> {
  var first: List<Field> = [text_field(0x0132, "2011:11:11 11:11:11")]
  if @model is some(model) { first.push(text_field(0x0110, model)) }
  var second: List<Field> = [text_field(0x9004, "2012:12:12 12:12:12")]
  if @has_exposure {
    value = number(1, 4, @order) + number(60, 4, @order)
    second.push(Field { tag: 0x829a, kind: 5, count: 1, value })
  }

  if @taken is some(taken) { second.push(text_field(0x9003, taken)) }

  mark = if @order is :big_endian { "MM" } else { "II" }
  header = concat([mark, number(@magic, 2, @order), number(8, 4, @order)])
  if @is_flat { return header + @directory(first + second, 8) }
  second_at = 8 + @directory(first, 8).size + 12
  first.push(Field { tag: 0x8769, kind: 4, count: 1, value: number(second_at, 4, @order) })
  header + @directory(first, 8) + @directory(second, second_at)
}

fn Tags.directory(self, fields: [Field], at: Int) -> List<u8> {
  var bytes = number(fields.size, 2, @order), values = List<u8>()
  for field in fields {
    bytes += number(field.tag, 2, @order) + number(field.kind, 2, @order)
    bytes += number(field.count, 4, @order)
    if field.value.size <= 4 {
      bytes += field.value + number(0, 4 - field.value.size)
    } else {
      bytes += number(at + 6 + 12 * fields.size + values.size, 4, @order)
      values += field.value
    }
  }

  bytes + number(0, 4) + values
}

pub fn segment(marker: u8, body: [u8]) -> List<u8> {
  concat([[0xff, marker], number(body.size + 2, 2), body])
}

pub fn Tags.exif_segment(self) -> List<u8> { segment(0xe1, concat(["Exif", [0, 0], @tiff()])) }

// `before` goes before the EXIF.
pub fn Tags.jpeg(self, before: [u8] = []) -> List<u8> {
  concat([[0xff, 0xd8], before, @exif_segment(), segment(0xda, "image"), [0xff, 0xd9]])
}
