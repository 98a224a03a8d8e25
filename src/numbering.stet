// Finds the pictures in a folder that were numbered one after another.
import ./names { Counter, EndNumber, Name }

// A bigger jump in the numbers suggests another camera, or another box of prints.
const widest_gap = 20

// A picture's counter, and its position in its folder.
type Numbered = (Counter, Int)

// Returns the positions of the pictures in each run, in order of their numbers.
pub fn runs(counters: [Counter?]) -> List<List<Int>> {
  var numbered = List<Numbered>()
  for at, counter in counters {
    if counter is some(present) { numbered.push((present, at)) }
  }

  numbered.sort_by(((counter, _)) => (counter.series[..], counter.number))
  split_at_jumps(numbered)
    .flat_map(run => split_by_lead_in(run))
    .filter(run => run.size > 1)
    .map(run => run.map(((_, at)) => at))
}

fn split_at_jumps(numbered: [Numbered]) -> List<List<Numbered>> {
  var found = List<List<Numbered>>()
  for index, picture in numbered {
    if index == 0 or not follows(numbered[index - 1].0, picture.0) { found.push([]) }
    found[found.size - 1].push(picture)
  }

  found
}

// A lead-in is usually a caption that was added to a camera's name. But if two of them have the
// same number, as "Mum scan 1" and "Dad scan 1" do, then each has a count of its own.
fn split_by_lead_in(run: [Numbered]) -> List<List<Numbered>> {
  is_one_count = every at in 1..run.size {
    run[at].0.number != run[at - 1].0.number or run[at].0.lead_in == run[at - 1].0.lead_in
  }

  if is_one_count { return [run] }
  run.group_by(((counter, _)) => counter.lead_in).values().flat_map(part => split_at_jumps(part))
}

fn follows(before: Counter, next: Counter) -> Bool {
  before.series == next.series and next.number - before.number <= widest_gap
}

// Reads the names of one folder's pictures. "Holiday 1998-06" is June, unless it's in a run with
// one like "Holiday 1998-13", whose number can only be a count.
pub fn read_together(stems: [Str], this_year: Int) -> List<Name> {
  var found = stems.map(stem => names.read(stem, this_year))
  recounted =
    List.filled_by(stems.size, at => names.read_as_counted(stems[at], found[at], this_year))
  counters = List.filled_by(stems.size, at => if recounted[at] is some(name) {
    name.counter
  } else {
    found[at].counter
  })

  for run in runs(counters) {
    if are_dates(run.map(at => found[at].doubtful_end)) { continue }
    for at in run {
      if recounted[at] is some(name) { found[at] = name }
    }
  }

  found
}

// A run's last numbers stay dates if each could be one, and all or none of them could be months.
// "Holiday 2005-13" could be a stretch of years, but not beside "Holiday 2005-12".
fn are_dates(ends: [EndNumber?]) -> Bool {
  ends.all(end => end is some(:month_or_day)) or ends.all(end => end is some(:year | :time))
}
