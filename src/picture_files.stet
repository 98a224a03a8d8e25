// Reads the date inside an open picture, going by its contents and not by its name.
import io
import ./contents { Contents, InMemory, Region }
import ./exif { Exif }
import ./heic
import ./jpeg

const page_size = 4096

// That's 64 MB, where a sound picture needs a few pages. A damaged one may be all padding, and
// would otherwise be read to its end, however large it was.
const most_pages = 16_384

// Fails only if the system can't read the file.
pub fn read(take file: io.File, size: Size, page_limit: Size = most_pages) -> Exif? {
  // No contents can crash it.
  claim never panics

  var pages = Pages { file, size, pages_left: page_limit }
  found = with Contents = edit pages { search(Region { start: 0, end: size }) }
  if pages.gave_up { none } else { found }
}

fn search(file: Region) -> Exif? { jpeg.read(file) else heic.read(file) else exif.read(file) }

// This is the same search without the disk, which may always stall. Only claims and tests use it.
pub fn search_bytes(bytes: [u8]) -> Exif? {
  claim terminates

  with Contents = InMemory { bytes } { search(Region { start: 0, end: bytes.size }) }
}

// Keeps the page of the file that was last looked at.
type Pages {
  file: io.File,
  size: Size,
  pages_left: Size,
  gave_up: Bool = false,
  start: Size = 0,
  page: List<u8> = [],
}

Pages is Contents {
  fn byte(edit self, at: Size) -> u8? {
    if @page.get(at - @start) is some(byte) { return byte }
    if @pages_left == 0 {
      @gave_up = true
      return none
    }

    @pages_left -= 1
    start = at - at % page_size
    @page = try @file.read_exact(start, min(page_size, @size - start))
    @start = start
    @page.get(at - start)
  }
}
