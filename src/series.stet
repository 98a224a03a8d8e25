// Reads a series of rising days, months or years, such as "14, 15 and 16 June 1998", as one
// stretch.
part of phrases

fn Reader.series_or_one(self, at: Int) -> Phrase? {
  // A date keeps its days as a series' first member, and is left alone if no comma follows it.
  claim if @two_months(at) is none and @date_or_stretch(at) is some(first) {
    result is some(whole)
      and (every day: Int {
        if allows(first.readings, day) { allows(whole.readings, day) }
      })
      and (@may_go_on(first.end) or whole == first)
  }

  var series = try (@two_months(at) else @date_or_stretch(at) else @up_to_year(at))
  var has_comma = any place in at + 1..series.end { @after_comma(place) is not none }
  while @with_next_member(series, has_comma) is some(longer) {
    series = longer
    has_comma = true
  }

  series
}

const series_gaps: [Str] = [
  ",", ", ", " ,", " , ", ".,", "., ", "&", "& ", " &", " & ", ", & ", ". & ",
]

// Returns where the next member would begin, if one ends here.
fn Reader.after_comma(self, end: Int) -> Int? { @after_link(end, ["and", "or"], series_gaps) }

// Only claims use this.
fn Reader.may_go_on(self, end: Int) -> Bool {
  @after_comma(end) is not none or @after_joiner(end) is not none
}

// In "May and June", June isn't somebody's name.
fn Reader.for_member(self, at: Int) -> Reader { Reader { ..self, member_at: at } }

// Reads "2004-05, 2004-06", whose first month would be two years if it stood alone.
fn Reader.two_months(self, at: Int) -> Phrase? {
  first = try @month_in_digits(at)
  joined(first, try @whole_member(try @after_comma(first.end), :month))
}

// Reads a member that has a year of its own, in a series of this grain.
fn Reader.whole_member(self, at: Int, grain: Grain) -> Phrase? {
  if tokens.is_measure(@tokens, at) { return none }
  member = try @for_member(at).date_or_stretch(at)
  if grain is :month and member.grain is :year { @month_in_digits(at) } else { member }
}

// Reads the members that leave out their year, and the one after them that has it.
fn Reader.up_to_year(self, at: Int) -> Phrase? {
  var starts = List<Int>(), next = at, parts = @parts_at(at)
  var month: Int? = none, has_comma = false, found: Phrase? = none
  while found is none {
    if parts.end == next or parts.year is not none { return none }
    starts.push(next)
    month = parts.month else month
    has_comma = has_comma or @after_comma(parts.end) is not none
    next = try (@after_comma(parts.end) else @after_joiner(parts.end))
    parts = @for_member(next).parts_at(next)
    found = @for_member(next).date_or_stretch(next) else parts.day_in(month)
  }

  if not has_comma { return none }
  var series = try found
  for start in reverse starts {
    member = try @short_member(start, series.grain, series.readings.map(span => span.first), next)
    series = try joined(member, series)
    next = start
  }

  series
}

// Reads the end of "June 14, 15, 16, 1998".
fn Parts.day_in(self, month: Int?) -> Phrase? {
  if @day is none or @month is not none { return none }
  one_reading(try Parts { ..self, month }.span(), :day, @end)
}

// Once there's been a comma, a dash goes on with the series too, as in "1998-06-14, 16-18".
fn Reader.with_next_member(self, series: Phrase, has_comma: Bool) -> Phrase? {
  at = try (@after_comma(series.end) else if has_comma { @after_joiner(series.end) } else { none })
  if @whole_member(at, series.grain) is some(member) { return joined(series, member) }
  if @may_be_hour(at) { return none }
  edges = series.readings.map(span => span.last)
  joined(series, try @short_member(at, series.grain, edges, series.end - 1))
}

// Reads a member that leaves out what it shares with its neighbor, which has one of these days at
// its near edge. A number alone is the same part of a date as that neighbor's nearest token.
fn Reader.short_member(self, at: Int, grain: Grain, edges: [dates.Day], nearest: Int) -> Phrase? {
  parts = @for_member(at).parts_at(at)
  if parts.year is not none { return none }
  readings = edges.filter_map(edge => {
    date = time.Date.from_day_number(edge)
    if parts.month is not none {
      return if parts.grain() == grain { Parts { ..parts, year: date.year }.span() } else { none }
    }

    number = try number_at(@tokens, at, if grain is :day { 1 } else { 2 }, 2)
    beside = try number_at(@tokens, nearest, 1, 4)
    match grain {
      :day if beside == date.day => dates.day_span(date.year, date.month, number)
      :month if beside == date.month => dates.month_span(date.year, number)
      :year if number == (beside + 1) % 100 => dates.years_span(date.year + 1, date.year + 1)
      else => none
    }
  })

  Phrase { readings, grain, end: parts.end }
}

// Joins two members in each way that they can be read as a series. Any other reading is kept too.
fn joined(earlier: Phrase, take later: Phrase) -> Phrase? {
  // No day of either member is lost.
  claim if result is some(series) {
    every day: Int {
      if allows(earlier.readings, day) or allows(later.readings, day) {
        allows(series.readings, day)
      }
    }
  }

  if earlier.grain != later.grain { return none }
  var stretches = List<Span>()
  for start in earlier.readings {
    for finish in later.readings {
      if is_next_in_series(start, finish, later.grain) {
        stretches.push_unique(dates.hull([start, finish]))
      }
    }
  }

  if stretches.is_empty() { return none }
  others = (earlier.readings + later.readings).filter(span => {
    not stretches.any(stretch => stretch.has(span.first) and stretch.has(span.last))
  })

  Phrase { ..later, readings: (stretches + others).sorted_by(span => span.first) }
}

// Days have to be of one month, and months of one year.
fn is_next_in_series(span: Span, next: Span, grain: Grain) -> Bool {
  (last, first) = (time.Date.from_day_number(span.last), time.Date.from_day_number(next.first))
  is_before(span, next) and match grain {
    :day => last.year_month() == first.year_month()
    :month => last.year == first.year
    :year => true
  }
}
