import ./samples { on, span, year }

const unknown: List<Span> = [dates.any_time]

test "a picture lies between its nearest dated neighbors" {
  found = windows([[year(1990)], [year(1998)], unknown, [on("2001-06-14")], [year(2001)]])
  expect found[2].span() == span("1998-01-01", "2001-06-14")
  expect (found[2].floor.set_by, found[2].ceiling.set_by) == (1, 3)
}

test "the pictures between two that clash are left out" {
  found = clashes([unknown, [year(2001)], unknown, [year(1990)], unknown, [year(2002)]])
  expect found == [Clash { earlier: 1, later: 3 }]
  expect streaks(6, found) == [(0, 2), (3, 6)]
}

// The model lives in a world of five days, and tries every way to give each picture one of them.
type SmallDay = Int where 0 <= it < 5
data Small { a: SmallDay, b: SmallDay, other: SmallDay? }

fn readings_of(small: Small) -> List<Span> {
  var readings: List<Span> = [Span { first: min(small.a, small.b), last: max(small.a, small.b) }]
  if small.other is some(day) { readings.push(dates.only(day)) }
  readings
}

fn histories(run: [List<Span>]) -> List<List<Int>> {
  var all: List<List<Int>> = [[]]
  for readings in run {
    var longer = List<List<Int>>()
    for history in all {
      for day in (history.last() else 0)..5 {
        if readings.any(span => span.first <= day <= span.last) { longer.push(history + [day]) }
      }
    }

    all = longer
  }

  all
}

test "windows allow exactly the days that some history has" (smalls: List<Small>) {
  run = smalls.first_items(8).map(readings_of)
  found = clashes(run)
  expect found.is_empty() == not histories(run).is_empty()
  for (start, end) in streaks(run.size, found) {
    possible = histories(run[start..end])
    expect not possible.is_empty()
    for at, window in windows(run[start..end]) {
      for day in 0..5 {
        is_allowed = window.span().has(day) and run[start + at].any(span => span.has(day))
        expect is_allowed == possible.any(history => history[at] == day)
      }
    }
  }
}
