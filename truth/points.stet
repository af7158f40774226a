// A curve that's drawn through points, as steps or as straight lines.

import ../common/numbers { NonNegative, forever }
import ../common/wide { Wide }

pub data Point { age: NonNegative, rate: NonNegative }

pub type Points = List<Point>
  where it.size > 0 and it[0].age == 0.0, "must start at age 0",
    every i in 1..it.size { it[i - 1].age < it[i].age }, "must be in order of age"

// A hazard's points, joined by straight lines if it's sloped, and otherwise by steps.
pub data Drawing { points: [Point], is_sloped: Bool }

// Returns the piece that starts at this point.
pub inline fn Drawing.piece(self, index: Int) -> Piece {
  point = @points[index]
  flat = Piece { from: point.age, until: forever, first_rate: point.rate, last_rate: point.rate }
  next = @points.get(index + 1) else return flat
  Piece { ..flat, until: next.age, last_rate: if @is_sloped { next.rate } else { point.rate } }
}

// Returns the two numbers whose product is the area from this point to the next.
pub inline fn Drawing.mean_rate_and_time(self, index: Int) -> (F64, F64) {
  (point, next) = (@points[index], @points[index + 1])
  rate = if @is_sloped { point.rate + (next.rate - point.rate) / 2.0 } else { point.rate }
  (rate, next.age - point.age)
}

// Returns the area from birth to this age. It adds one piece at a time in plain floats, which needs
// nothing to be made ready, but may overflow or underflow. So an area that an effect will scale has
// to come from Blocks instead.
pub fn Drawing.accumulated(self, age: F64) -> Wide {
  first = @piece(0)
  if age <= first.until { return first.area(0.0, age) }

  (last, before) = @walk(first.area(0.0, first.until), (end, _) => @points[end].age <= age)
  before.plus(last.area(last.from, age))
}

// The inverse of `accumulated`, for an area that's over 0.
pub inline fn Drawing.age_at(self, area: Wide) -> F64 {
  first = @piece(0)
  head = first.area(0.0, first.until)
  if first.until == forever or not head.is_under(area) { return first.age_with_area(0.0, area) }

  (last, before) = @walk(head, (_, through) => through.is_under(area))
  last.age_with_area(last.from, area.minus(before))
}

// Adds the later pieces to the first one's area while they fit. Returns the next piece, and the
// sum. `fits` is given the point at which a piece ends, and what the area would be there.
inline fn Drawing.walk(self, head: Wide, fits: fn(Int, Wide) -> Bool) -> (Piece, Wide) {
  var index = 1, sum = head.float()
  while index + 1 < @points.size {
    (rate, time) = @mean_rate_and_time(index)
    if not fits(index + 1, Wide(sum + rate * time)) { break }
    (index, sum) = (index + 1, sum + rate * time)
  }

  (@piece(index), Wide(sum))
}

// The part of a curve from one of its points to the next. The last piece is flat, and never ends.
pub data Piece { from: F64, until: F64, first_rate: F64, last_rate: F64 }

// Returns the mean rate between two ages in the piece. It weights the rates at the piece's ends,
// since subtracting one from the other would lose the digits of a line that has nearly faded.
inline fn Piece.mean_rate(self, from: F64, until: F64) -> Wide {
  if @first_rate == @last_rate { return Wide(@first_rate) }
  half = (until - from) / 2.0
  first = Wide(@first_rate).times(Wide(@until - until + half))
  last = Wide(@last_rate).times(Wide(from - @from + half))
  first.plus(last).over(Wide(@until - @from))
}

pub inline fn Piece.area(self, from: F64, until: F64) -> Wide {
  @mean_rate(from, until).times(Wide(until - from))
}

// Returns the first age by which this area has built up. The rest of the piece has at least that,
// unless it's the last and its rate is zero.
pub fn Piece.age_with_area(self, from: F64, area: Wide) -> F64 {
  var rate = @mean_rate(from, from)
  if @first_rate != @last_rate {
    // Along a straight line, the square of the rate changes in step with the area.
    share = area.over(@area(from, @until))
    first = rate.times(rate).times(Wide(max(1.0 - share.float(), 0.0)))
    last = Wide(@last_rate).times(Wide(@last_rate)).times(share)
    rate = rate.plus(first.plus(last).pow(0.5)).times(Wide(0.5))
  }

  // Rounding the age down would put an event before its risk.
  time = area.over(rate).float()
  age = from + time
  min(if age == from or age - from < time { age.nextafter(forever) } else { age }, @until)
}
