// Gives each picture its heading and its place, which the report and the labels share.
import ./dates
import ./entries { Entry }
import ./wording

// The pictures, by their positions among the entries. Those whose range is open at an end aren't
// placed. `by_date` has both kinds together.
pub data Timeline { by_date: List<Int>, placed: List<Int>, unplaced: List<Int> }

pub fn Timeline.new(all: [Entry]) -> Timeline {
  // No picture is left out, and none comes twice.
  claim is_permutation(result.picture_order(), range_list(0, all.size))
  claim every at in 0..all.size {
    result.by_date.has(at) and (result.placed.has(at) or result.unplaced.has(at))
  }

  by_date = in_time_order(all)
  Timeline {
    placed: by_date.filter(at => is_placed(all[at])),
    unplaced: by_date.filter(at => not is_placed(all[at])),
    by_date,
  }
}

// Returns the pictures in the order in which the report lists them.
pub fn Timeline.picture_order(self) -> List<Int> { @placed + @unplaced }

fn is_placed(entry: Entry) -> Bool {
  whole = entry.estimate.hull()
  whole.first != dates.no_start and whole.last != dates.no_end
}

// Returns the entries' positions, by their earliest days. That keeps a run in its order. The
// pictures that have no earliest day come last. Under a heading, those with a camera's time are
// first.
fn in_time_order(all: [Entry]) -> List<Int> {
  claim every at in 0..all.size { result.has(at) }
  claim is_permutation(result, range_list(0, all.size))

  keys = all.map(entry => {
    whole = entry.estimate.hull()
    is_open = whole.first == dates.no_start
    (is_open, whole.first, whole.last, heading(entry), entry.camera_time() else (dates.no_end, 0))
  })

  var order = List.filled_by(all.size, at => Int(at))
  order.sort_with((a, b) => keys[a] < keys[b])
  order
}

pub fn heading(entry: Entry) -> Text {
  claim result.starts_with(wording.readings_text(entry.estimate.readings))

  date = wording.readings_text(entry.estimate.readings)
  if entry.estimate.is_guess() { "{date} (probably)" } else { date }
}
