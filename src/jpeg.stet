// Finds the EXIF in a JPEG, which is a row of segments and then the image.
import ./contents { Region }
import ./exif { Exif }

const app1 = 0xe1
const start_of_image_data = 0xda
const end_of_image = 0xd9

pub fn read(file: Region) -> Exif? {
  if not file.has(0, [0xff, 0xd8]) { return none }
  var at = 2
  while file.byte(at) == 0xff {
    marker = try file.byte(at + 1)
    if marker == start_of_image_data or marker == end_of_image { return none }
    match marker {
      0xff => at += 1                // This is padding.
      0x01 | 0xd0..=0xd8 => at += 2  // These have no length and no body.
      else => {
        length = try file.number(at + 2, 2)
        body = try file.part(at + 4, length - 2)
        if marker == app1 and exif_in(body) is some(found) { return found }
        at += 2 + length
      }
    }
  }

  none
}

fn exif_in(body: Region) -> Exif? {
  if body.has(0, "Exif\u{0}") { exif.read(try body.after(6)) } else { none }
}
