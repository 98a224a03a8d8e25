// These tests survey every short caption that an occasion's words can make.
import random
import ./reasons
import ./sample_surveys { pictures_at, surveyed }
import ./wording

// A line of her list, and every way to mention it, worked out by hand. A > stands for "of" or "to".
data Line { name: Text, spellings: List<Text> }

const lines: List<Line> = [
  Line { name: "Ruth", spellings: ["Ruth"] },
  Line { name: "Rome trip", spellings: ["Rome trip", "trip >Rome"] },
  Line { name: "Trip to Rome", spellings: ["trip Rome", "Rome trip"] },
  Line {
    name: "Ruth's trip to Rome",
    spellings: [
      "Ruth trip Rome", "Ruth Rome trip", "Rome Ruth trip",
      "trip >Ruth Rome", "trip Rome >Ruth", "Rome trip >Ruth",
    ],
  },
]

// A * stands for a word that points to another day.
const vocabulary: List<Text> = ["Ruth", "trip", "Rome", "Bob", "*"]

// Returns each row of up to four words, with and without a > between each two.
fn all_captions() -> List<List<Text>> {
  var longest: List<List<Text>> = vocabulary.map(word => [word])
  var all = copy longest
  endings = vocabulary + vocabulary.map(word => ">{word}")
  for _ in 2..=4 {
    longest = longest.flat_map(caption => endings.map(ending => caption + [ending]))
    all.extend(longest)
  }

  all
}

fn Line.is_meant_by(self, caption: [Text]) -> Bool {
  @spellings.any(spelling => {
    wanted = spelling.words().list()
    any start in 0..caption.size - wanted.size + 1 {
      not [start - 1, start + wanted.size].any(
        at => caption.get(at) is some(word) and word.ends_with("*")
      ) and every at in 0..wanted.size { caption[start + at].ends_with(wanted[at]) }
    }
  })
}

// Writes a caption out as a person might, with what may come between its words.
fn written(caption: [Text], edit rng: random.Rng) -> Text {
  var name = ""
  for word in caption {
    name.add(
      one_of(["", " ", "_", " - ", ", ", " and ", " at the ", " in 1991 ", " 22nd "], edit rng)
    )
    if word.starts_with(">") {
      name.add(one_of([" of", " to", " OF THE", " to the 5th"], edit rng))
    }

    other_day = one_of(["anniversary", "Eve", "before", "AFTER"], edit rng)
    name.add(" {word.trim_prefix(">").replace("*", other_day)}{one_of(["", "s", "'s"], edit rng)}")
  }

  name
}

fn one_of(choices: [Str], edit rng: random.Rng) -> Text { choices[rng.below(choices.size)] }

test "a picture of a known year gets an occasion's day exactly when the occasion is mentioned" {
  line = each(lines)
  date = each("3 May 1991", "3 May")
  var rng = random.new(1), by_path = Map<Text, List<Text>>()
  for caption in all_captions() {
    name = written(caption, edit rng)
    by_path[name + one_of([".jpg", "/cake.jpg", "/more/cake.jpg"], edit rng)] = caption
  }

  // The top folder gives every picture the year 1991, and the file times say nothing.
  found = surveyed(pictures_at(by_path.keys()), "{line.name} = {date}", top_name: "1991")
  for entry in found.entries {
    caption = by_path.get(entry.path) else panic("no such picture")
    expected = if line.is_meant_by(caption) { "3 May 1991" } else { "1991" }
    expect "{entry.path}: {wording.readings_text(entry.estimate.readings)}"
      == "{entry.path}: {expected}"
    expect not reasons.reasons(entry).any(reason => reason.is_conflict)

    // If its words are all there but its date isn't used, she's told so once.
    has_words = line.spellings[0].words().all(wanted => caption.any(word => word.ends_with(wanted)))
    doubts =
      reasons.reasons(entry).count(reason => reason.text.starts_with("It may not be {line.name} "))
    expect doubts == if has_words and not line.is_meant_by(caption) { 1 } else { 0 }
  }
}
