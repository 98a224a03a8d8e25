// Takes a picture's path apart, and says how it's sorted and printed.
import system
import ./tokens

const picture_extensions: [Str] = [
  "arw", "avif", "bmp", "cr2", "cr3", "dng", "gif", "heic", "heif", "jpe", "jpeg", "jpg", "jxl",
  "nef", "orf", "png", "raf", "rw2", "tif", "tiff", "webp",
]

pub fn is_picture(name: Str) -> Bool {
  name.cut_last('.').1 is some(extension) and picture_extensions.has(extension.lower_ascii())
}

// Returns "" for a picture in the top folder.
pub fn parent(path: Str) -> Text {
  (folder, name) = path.cut_last('/')
  if name is none { "" } else { folder }
}

pub fn file_name(path: Str) -> Str { path.cut_last('/').1 else path }

// Returns a picture's name without its folders and its extension.
pub fn stem(path: Str) -> Str { file_name(path).cut_last('.').0 }

// Returns a path that's safe to print. Two different paths never look the same.
pub fn shown(path: Str) -> Text {
  claim not result.has('\n') and not result.has('\t')

  var text = ""
  for c in path.chars {
    if c.is_unsafe_to_print() or c == '\\' {
      for byte in system.raw_name_bytes("{c}") { text.add("\\x{Int(byte).hex(2)}") }
    } else {
      text.push_char(c)
    }
  }

  text
}

// Returns a key that sorts "scan 9" before "scan 10".
pub fn sort_key(name: Str) -> List<(Int, Text)> {
  tokens.split(name).map(token => {
    digits = token.text.bytes[token.text.skip(0, "0")..]
    if token.is_number { (digits.size, digits.utf8_lossy()) } else { (Int.max_value(), token.text) }
  })
}
