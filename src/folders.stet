// Reads the names of the folders that a picture is in.
import ./copying
import ./dates { Span }
import ./names { Mention }
import ./occasions { Matches, Occasion }
import ./phrases
import ./tokens

// One of those folders. `path` is below the top folder, and tells apart two that have one name.
pub data Level {
  path: Text,
  name: Text,
  mentions: List<Mention>,
  matches: Matches,
  mentions_scanning: Bool,
}

// Returns the folder and those above it up to the top, nearest first.
pub fn levels(top_name: Str, folder: Str, listed: [Occasion], this_year: Int) -> List<Level> {
  var chain: List<Text> = [top_name]
  if not folder.is_empty() { chain.append(folder.split('/').map(name => Text(name))) }

  var found = List<Level>()
  for depth in reverse 0..chain.size {
    nested = nested_date(chain[..depth + 1], this_year)
    name = nested?.text else chain[depth]
    found.push(Level {
      path: chain[1..depth + 1].join("/"),
      name,
      mentions: if nested is some(mention) {
        [mention]
      } else {
        names.read(name, this_year, is_folder: true).mentions
      },
      matches: occasions.search(listed, name, name),
      mentions_scanning: copying.mentions_scanning(name),
    })
  }

  found
}

// Reads a date that's spread over the last folders of a chain, as in 1998/June or 1998/06/14.
fn nested_date(chain: [Text], this_year: Int) -> Mention? {
  for count in [3, 2] {
    parts = chain.last_items(count)
    if parts.size < count or parts[0].size != 4 or parts[0].to_u64() is none { continue }
    if parts.any(part => tokens.split(part).size != 1) { continue }

    // With a dash, 2009/10 would be two years.
    readings =
      phrases.read_whole(parts.join(if count == 2 { "/" } else { "-" }), this_year) else continue
    day_count = dates.hull(readings).day_count()
    if day_count <= 31 {
      grain: dates.Grain = if day_count == 1 { :day } else { :month }
      return Mention { text: parts.join("/"), readings, grain, is_about_copying: false }
    }
  }

  none
}
