// Looks at parts of a picture's file, without reading the rest.
//
// Positions and sizes come from the file, which may be damaged, so what isn't there is none.
import io

// The picture that's being read.
pub port Contents {
  byte(at: Size) -> u8? fails io.Error
}

pub data InMemory { bytes: List<u8> }

pub InMemory is Contents {
  fn byte(self, at: Size) -> u8? { @bytes.get(at) }
}

// A stretch of the file. Its methods count from its start, and never look outside it.
pub data Region { start: Size, end: Size } where start <= end

pub fn Region.size(self) -> Size { @end - @start }

// A part that runs past the end is cut short, so that half a picture can still give its date.
pub fn Region.part(self, at: Int, size: Int) -> Region? {
  if not 0 <= at <= @size() or size < 0 { return none }
  Region { start: @start + at, end: @start + at + min(size, @size() - at) }
}

pub fn Region.after(self, at: Int) -> Region? { @part(at, @size()) }

pub fn Region.byte(self, at: Int) -> u8? {
  if 0 <= at < @size() { Contents.byte(@start + at) } else { none }
}

pub fn Region.has(self, at: Int, expected: [u8]) -> Bool {
  rest = @after(at) else return false
  for place, byte in expected {
    if rest.byte(place) != byte { return false }
  }

  true
}

pub type ByteOrder = big_endian | little_endian

// Returns none for a number that's larger than any file.
pub fn Region.number(self, at: Int, width: u8, order: ByteOrder = :big_endian) -> Size? {
  digits = try @after(at)
  var value: Size = 0
  for place in 0..Int(width) {
    digit = try digits.byte(if order is :big_endian { place } else { Int(width) - 1 - place })
    value = try Size.of(try (try value.checked_mul(256)).checked_add(digit))
  }

  value
}
