// Reads a day or a month that's all digits, such as 03-04-2005, 20050304 or 1998-06.
part of phrases

// Reads a day that's all digits, with every order of day, month and year that makes a real date.
pub fn Reader.day_in_digits(self, at: Int) -> Phrase? {
  claim if either_way(@tokens, at, @this_year) is some(date) {
    result is some(phrase)
      and date.is_in(phrase.readings)
      and (date.end < @tokens.size or phrase.end == date.end)
  }

  claim if result is some(phrase) {
    every span in phrase.readings { span.first == span.last }
  }

  (orders, end) = try @orders_at(at)
  readings = @real_days(orders)
  if readings.is_empty() { return none }
  Phrase { readings, grain: :day, end: @after_time(end, readings[0]) }
}

// Returns the days that the digits here could stand for, if any.
fn Reader.days_at(self, at: Int) -> List<Span> {
  (orders, _) = @orders_at(at) else return []
  @real_days(orders)
}

// Returns the days that those orders make, earliest first.
fn Reader.real_days(self, orders: Orders) -> List<Span> {
  claim every order in orders {
    if @is_year(order.year) and dates.day_span(order.year, order.month, order.day) is some(span) {
      result.has(span)
    }
  }

  var readings = List<Span>()
  for order in orders {
    if @is_year(order.year) and dates.day_span(order.year, order.month, order.day) is some(span) {
      readings.push_unique(span)
    }
  }

  readings.sort_by(span => span.first)
  readings
}

// One way to take some digits as a year, a month and a day.
data Order { year: Int, month: Int, day: Int, is_day_first: Bool = false }

type Orders = List<Order>

// Returns the ways to take the digits here as a day, real or not, and where those digits end.
fn Reader.orders_at(self, at: Int) -> (Orders, Int)? {
  @packed_orders(at) else @separated_orders(at)
}

// Reads 20040304 or 03042004, or the first of those with a time joined to it.
fn Reader.packed_orders(self, at: Int) -> (Orders, Int)? {
  token = try @tokens.get(at)
  if not token.is_number or token.text.size is not 8 | 12 | 14 | 17 { return none }
  digits = try token.text.first_bytes(8).to_int()
  var orders: Orders = [
    Order { year: digits / 10_000, month: digits / 100 % 100, day: digits % 100 },
  ]
  if token.text.size == 8 {
    orders.append(both_orders(digits / 1_000_000, digits / 10_000 % 100, digits % 10_000))
  }

  (orders, at + 1)
}

fn Reader.separated_orders(self, at: Int) -> (Orders, Int)? {
  middle = try number_at(@tokens, at + 1, 1, 2)
  gap = @tokens[at + 1].gap
  if gap is not "-" | "." | "_" | "/" | " " or not is_gap_before(@tokens, at + 2, [gap]) {
    return none
  }

  if @year_at(at) is some(year) {
    return ([Order { year, month: middle, day: try number_at(@tokens, at + 2, 1, 2) }], at + 3)
  }

  first = try number_at(@tokens, at, 1, 2)
  if @year_at(at + 2) is some(year) { return (both_orders(first, middle, year), at + 3) }

  // Three short numbers with only spaces between them could be anything.
  if gap == " " { return none }
  last = try number_at(@tokens, at + 2, 2, 2)
  var orders = both_orders(first, middle, @full_year(last))
  if @tokens[at].text.size == 2 and @tokens[at + 1].text.size == 2 {
    orders.push(Order { year: @full_year(first), month: middle, day: last })
  }

  // In 5-03-04-2005, the first number may be a count.
  if is_gap_before(@tokens, at + 3, [gap]) and @year_at(at + 3) is some(year) {
    is_date = dates.day_span(year, min(middle, last), max(middle, last)) is not none
    if is_date { return (orders + both_orders(middle, last, year), at + 4) }
  }

  (orders, at + 3)
}

fn both_orders(first: Int, second: Int, year: Int) -> Orders {
  [
    Order { year, month: first, day: second },
    Order { year, month: second, day: first, is_day_first: true },
  ]
}

// Takes two digits for the latest such year that has begun.
fn Reader.full_year(self, short: Int) -> Int { @this_year - (@this_year - short).floor_mod(100) }

// Reads 1998-06 or 06-1998.
fn Reader.month_in_digits(self, at: Int) -> Phrase? {
  if not is_gap_before(@tokens, at + 1, ["-", ".", "/"]) { return none }
  (year_position, month_position) = if @year_at(at) is none { (at + 1, at) } else { (at, at + 1) }
  month = try number_at(@tokens, month_position, 2, 2)

  // In 03.04-2005, the month may be the number before.
  if month_position == at
      and number_at(@tokens, at - 1, 1, 2) is some(1..=12)
      and is_gap_before(@tokens, at, ["-", ".", "_"]) {
    return none
  }

  one_reading(try dates.month_span(try @year_at(year_position), month), :month, at + 2)
}
