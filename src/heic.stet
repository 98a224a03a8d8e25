// Finds the EXIF in a HEIC, which is made of nested boxes. Inside its "meta" box, "iinf" says which
// item is the EXIF, and "iloc" says where each item's bytes are.
import ./contents { Contents, Region }
import ./exif { Exif }

pub fn read(file: Region) -> Exif? {
  // An AVIF begins in the same way.
  if not file.has(4, "ftyp") or file.has(8, "avi") { return none }
  meta = try (try find_box(file, "meta")).after(4)
  id = try exif_id(try find_box(meta, "iinf"))
  location = try locate(try find_box(meta, "iloc"), id)
  source = match location.method {
    0 => file
    1 => try find_box(meta, "idat")
    else => return none
  }

  item = try location.item_in(source)
  whole = Region { start: 0, end: item.size }
  with Contents = item { read_item(whole) }
}

// The item begins with the number of bytes to skip.
fn read_item(whole: Region) -> Exif? { exif.read(try whole.after(4 + (try whole.number(0, 4)))) }

// Reads a number, and steps over it.
fn next_number(edit rest: Region, width: u8) -> Size? {
  number = try rest.number(0, width)
  rest = try rest.after(width)
  number
}

data NamedBox { name: Region, body: Region }

fn next_box(edit rest: Region) -> NamedBox? {
  written = try rest.number(0, 4)
  (header_size, size) = match written {
    0 => (8, rest.size())
    1 => (16, try rest.number(8, 8))
    else => (8, written)
  }

  found = NamedBox {
    name: try rest.part(4, 4),
    body: try rest.part(header_size, size - header_size),
  }

  rest = try rest.after(header_size + found.body.size())
  found
}

fn find_box(boxes: Region, name: Str) -> Region? {
  var rest = boxes
  loop {
    found = try next_box(edit rest)
    if found.name.has(0, name) { return found.body }
  }
}

// These boxes begin with a version, which says how wide their numbers are.
fn exif_id(iinf: Region) -> Size? {
  var rest = try iinf.after(if iinf.byte(0) == 0 { 6 } else { 8 })
  loop {
    entry = try next_box(edit rest)
    id_width: u8 = if entry.body.byte(0) == 3 { 4 } else { 2 }
    if entry.name.has(0, "infe") and entry.body.has(6 + id_width, "Exif") {
      return entry.body.number(4, id_width)
    }
  }
}

// How many bytes each kind of number has in "iloc".
data Widths { id: u8, method: u8, base: u8, index: u8, offset: u8, length: u8 }

fn widths_in(iloc: Region) -> Widths? {
  (version, first, second) = (try iloc.byte(0), try iloc.byte(4), try iloc.byte(5))
  Widths {
    id: if version < 2 { 2 } else { 4 },
    method: if version == 0 { 0 } else { 2 },
    base: second >> 4,
    index: if version == 0 { 0 } else { second & 15 },
    offset: first >> 4,
    length: first & 15,
  }
}

// An item's entry in "iloc". `extents` has an index, an offset and a length for each piece of it.
data Location { method: Int, base: Size, piece_count: Size, extents: Region, widths: Widths }

fn locate(iloc: Region, wanted: Int) -> Location? {
  widths = try widths_in(iloc)
  var rest = try iloc.after(6)
  for _ in 0..(try next_number(edit rest, widths.id)) {
    id = try next_number(edit rest, widths.id)
    method = (try next_number(edit rest, widths.method)) & 15
    is_in_this_file = (try next_number(edit rest, 2)) == 0
    base = try next_number(edit rest, widths.base)
    piece_count = try next_number(edit rest, 2)
    if id == wanted and is_in_this_file {
      return Location { method, base, piece_count, extents: rest, widths }
    }

    rest = try rest.after(piece_count * (Int(widths.index) + widths.offset + widths.length))
  }

  none
}

// An item's pieces, joined so that they read as one file.
type Item { pieces: List<Piece> = [], size: Size = 0 }

data Piece { start_in_item: Size, bytes: Region }

Item is Contents {
  fn byte(self, at: Size) -> u8? {
    piece = try @pieces.get(@pieces.partition_point(other => other.start_in_item <= at) - 1)
    piece.bytes.byte(at - piece.start_in_item)
  }
}

fn Location.item_in(self, source: Region) -> Item? {
  var rest = @extents, item = Item {}
  for _ in 0..@piece_count {
    rest = try rest.after(@widths.index)
    offset = try next_number(edit rest, @widths.offset)
    length = try next_number(edit rest, @widths.length)
    bytes = try source.part(@base + offset, if length == 0 { source.size() } else { length })
    item.pieces.push(Piece { start_in_item: item.size, bytes })
    item.size = try Size.of(item.size + bytes.size())
  }

  item
}
