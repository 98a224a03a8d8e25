// Reads a stretch that has only a day and a month in digits at one end, as in "14/5/1998 to 6/8".
// They're in the same order as at the other end.
part of phrases

fn Reader.with_short_finish(self, at: Int, from: Phrase) -> Phrase? {
  claim if @after_joiner(from.end) is none { result is none }

  second = try @after_joining_word(from.end)
  if from.grain is not :day or @single(second) is not none { return none }
  short = try @number_pair(second)
  var orders = @orders_of_day(at)

  // 8/21 can only be month first, so it's read that way after any day that has one reading.
  if short.1 > 12 and from.readings.size == 1 {
    for edit order in orders { order.is_day_first = false }
  }

  one_reading(try stretch_of_all_ways(orders, short, :later), :day, second + 2)
}

fn Reader.with_short_start(self, at: Int) -> Phrase? {
  short = try @number_pair(at)
  second = try @after_joining_word(at + 2)
  to = try @single(second)
  if to.grain is not :day { return none }
  one_reading(try stretch_of_all_ways(@orders_of_day(second), short, :earlier), :day, to.end)
}

// A dash won't do, since the numbers beyond it may be counts.
fn Reader.after_joining_word(self, end: Int) -> Int? { @after_link(end, joining_words, []) }

fn Reader.number_pair(self, at: Int) -> (Int, Int)? {
  if not is_gap_before(@tokens, at + 1, ["-", ".", "/"]) { return none }
  (try number_at(@tokens, at, 1, 2), try number_at(@tokens, at + 1, 1, 2))
}

// Returns the ways to take the whole day that's here, in digits or in words.
fn Reader.orders_of_day(self, at: Int) -> Orders {
  if @orders_at(at) is some((orders, _)) { return orders.filter(order => @is_year(order.year)) }

  Parts { year: some(year), month: some(month), day: some(day), .. } = @parts_at(at) else return []
  [Order { year, month, day, is_day_first: number_at(@tokens, at, 1, 2) is not none }]
}

// Where the short end lies, and which way its year moves if the stretch runs over New Year.
table Side | step: Int {
  earlier  | -1
  later    | 1
}

const days_in_half_a_year = 183

// Covers each way to read the two ends that puts them in order.
fn stretch_of_all_ways(full: Orders, short: (Int, Int), side: Side) -> Span? {
  var ways = full.filter_map(order => order.stretch_to(short, side))
  if ways.all(way => way.day_count() == 1) { return none }  // It may give one day twice.

  // Any ends are in order if they're put in different years. But "3/4/1998 to 2/5" doesn't mean
  // March to February, though "5/12/1998 to 6/1" may well mean December to January.
  if ways.any(way => way.is_within_a_year()) {
    ways.retain(way => way.is_within_a_year() or way.day_count() <= days_in_half_a_year)
  }

  dates.hull(ways)
}

fn Order.stretch_to(self, short: (Int, Int), side: Side) -> Span? {
  full = try dates.day_span(@year, @month, @day)
  (day, month) = if @is_day_first { short } else { (short.1, short.0) }
  for year in [@year, @year + side.step] {
    other = dates.day_span(year, month, day) else continue
    if (other.first - full.first) * side.step >= 0 { return dates.hull([full, other]) }
  }

  none
}
