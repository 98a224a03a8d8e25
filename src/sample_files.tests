// Makes the bytes of pictures for tests.
import ./contents { ByteOrder }
import ./exif { Exif }
import ./samples

pub fn number(value: Int, width: Size, order: ByteOrder = :big_endian) -> List<u8> {
  bytes = List.filled_by(width, at => u8.wrap(value >> (8 * at)))
  if order is :big_endian { bytes.reversed() } else { bytes }
}

// What's written in a picture. It always has dates of last change and of digitizing too.
pub data Tags {
  taken: Text? = "2004:06:14 23:30:00",
  model: Text? = "PowerShot A70",
  has_exposure: Bool = true,
  order: ByteOrder = :little_endian,
  magic: Int = 42,
  is_flat: Bool = false,  // All of the fields are in the first directory.
}

// What the usual tags say.
pub fn usual() -> Exif {
  Exif {
    camera: "PowerShot A70",
    day: samples.day("2004-06-14"),
    ms_since_midnight: (23h + 30m).ms(),
    has_exposure: true,
  }
}

data Field { tag: Int, kind: Int, count: Int, value: List<u8> }

fn text_field(tag: Int, text: Str) -> Field {
  Field { tag, kind: 2, count: text.size + 1, value: concat([text, [0]]) }
}

// The date of taking is the last thing in the file.
pub fn Tags.tiff(self) -> List<u8> {
  var first: List<Field> = [text_field(0x0132, "2011:11:11 11:11:11")]
  if @model is some(model) { first.push(text_field(0x0110, model)) }
  var second: List<Field> = [text_field(0x9004, "2012:12:12 12:12:12")]
  if @has_exposure {
    value = number(1, 4, @order) + number(60, 4, @order)
    second.push(Field { tag: 0x829a, kind: 5, count: 1, value })
  }

  if @taken is some(taken) { second.push(text_field(0x9003, taken)) }

  mark = if @order is :big_endian { "MM" } else { "II" }
  header = concat([mark, number(@magic, 2, @order), number(8, 4, @order)])
  if @is_flat { return header + @directory(first + second, 8) }
  second_at = 8 + @directory(first, 8).size + 12
  first.push(Field { tag: 0x8769, kind: 4, count: 1, value: number(second_at, 4, @order) })
  header + @directory(first, 8) + @directory(second, second_at)
}

fn Tags.directory(self, fields: [Field], at: Int) -> List<u8> {
  var bytes = number(fields.size, 2, @order), values = List<u8>()
  for field in fields {
    bytes += number(field.tag, 2, @order) + number(field.kind, 2, @order)
    bytes += number(field.count, 4, @order)
    if field.value.size <= 4 {
      bytes += field.value + number(0, 4 - field.value.size)
    } else {
      bytes += number(at + 6 + 12 * fields.size + values.size, 4, @order)
      values += field.value
    }
  }

  bytes + number(0, 4) + values
}

pub fn segment(marker: u8, body: [u8]) -> List<u8> {
  concat([[0xff, marker], number(body.size + 2, 2), body])
}

pub fn Tags.exif_segment(self) -> List<u8> { segment(0xe1, concat(["Exif", [0, 0], @tiff()])) }

// `before` goes before the EXIF.
pub fn Tags.jpeg(self, before: [u8] = []) -> List<u8> {
  concat([[0xff, 0xd8], before, @exif_segment(), segment(0xda, "image"), [0xff, 0xd9]])
}

// The ways in which a HEIC can say where its EXIF is.
pub data Layout {
  brand: Text = "heic",
  version: u8 = 1,  // that of "iloc". With 2, "iinf" has its wider numbers too.
  width: Size = 4,
  has_base: Bool = false,
  is_in_idat: Bool = false,
  is_split: Bool = false,  // The EXIF is in two pieces, and the second is stored first.
  has_long_sizes: Bool = false,
}

fn Layout.box(self, name: Str, body: [u8]) -> List<u8> {
  if @has_long_sizes {
    return concat([number(1, 4), name, number(body.size + 16, 8), body])
  }

  concat([number(body.size + 8, 4), name, body])
}

// Each item is given by its type, and the offset and the length of each piece. Those count from
// `start`.
fn Layout.tables(self, items: [(Text, List<(Int, Int)>)], start: Int) -> List<u8> {
  (id_width, base_width) = (if @version == 2 { 4 } else { 2 }, if @has_base { @width } else { 0 })
  index_width = if @version == 2 { 4 } else { 0 }
  var iinf = concat([[@version / 2, 0, 0, 0], number(items.size, id_width)])
  var iloc = concat([[@version, 0, 0, 0], number(@width * 17, 1)])
  iloc += number(base_width * 16 + index_width, 1) + number(items.size, id_width)
  for at, (kind, pieces) in items {
    id = number(at + 1, id_width)
    iinf += @box("infe", concat([[2 + @version / 2, 0, 0, 0], id, [0, 0], kind, [0]]))
    iloc += id
    if @version > 0 {
      iloc += number(if @is_in_idat { 1 } else { 0 }, 2)
    }

    iloc += number(0, 2) + number(start, base_width) + number(pieces.size, 2)
    for (offset, length) in pieces {
      iloc += number(0, index_width)
      iloc += number(if @has_base { offset } else { start + offset }, @width)
      iloc += number(length, @width)
    }
  }

  concat([number(0, 4), @box("hdlr", "pict"), @box("iloc", iloc), @box("iinf", iinf)])
}

pub fn Tags.heic(self, layout: Layout = Layout {}) -> List<u8> {
  item = concat([number(6, 4), "Exif", [0, 0], @tiff()])
  cut = if layout.is_split { item.size - 10 } else { item.size }
  stored = concat([item[cut..], "image", item[..cut]])
  var pieces: List<(Int, Int)> = [(stored.size - cut, cut)]
  if layout.is_split { pieces.push((0, 10)) }
  items: List<(Text, List<(Int, Int)>)> = [("hvc1", [(0, 2), (2, 3)]), ("Exif", pieces)]

  head = layout.box("ftyp", concat([layout.brand, number(0, 4), "mif1"]))
  if layout.is_in_idat {
    return head + layout.box("meta", layout.tables(items, 0) + layout.box("idat", stored))
  }

  start = head.size + layout.box("meta", layout.tables(items, 0)).size + layout.box("mdat", []).size
  head + layout.box("meta", layout.tables(items, start)) + layout.box("mdat", stored)
}
