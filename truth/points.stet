// A curve that's drawn through points, as steps or as straight lines.

import ../common/numbers { NonNegative, forever }
import ../common/wide { Wide }

pub data Point { age: NonNegative, rate: NonNegative }

pub type Points = List<Point>
  where it.size > 0 and it[0].age == 0.0, "must start at age 0",
    every i in 1..it.size { it[i - 1].age < it[i].age }, "must be in order of age"

pub fn area_under(points: [Point], from: F64, until: F64, is_sloped: Bool) -> Wide {
  var area = Wide(0.0)
  for index in last_passed(points, from)..points.size {
    if points[index].age >= until { break }
    piece = piece_at(points, index, is_sloped)
    area = area.plus(piece.area(max(from, piece.from), min(until, piece.until)))
  }

  area
}

// The inverse of `area_under`. It adds up the pieces in the same order, so that they round alike.
pub fn age_with_area(points: [Point], from: F64, area: Wide, is_sloped: Bool) -> F64 {
  var before = Wide(0.0)
  for index in last_passed(points, from)..points.size {
    piece = piece_at(points, index, is_sloped)
    start = max(from, piece.from)
    through = before.plus(piece.area(start, piece.until))
    if not through.is_under(area) { return piece.age_with_area(start, area.minus(before)) }
    before = through
  }

  forever
}

fn last_passed(points: [Point], age: F64) -> Int {
  points.partition_point(point => point.age <= age) - 1
}

// The part of a curve from one of its points to the next. The last piece is flat, and never ends.
data Piece { from: F64, until: F64, first_rate: F64, last_rate: F64 }

inline fn piece_at(points: [Point], index: Int, is_sloped: Bool) -> Piece {
  point = points[index]
  flat = Piece { from: point.age, until: forever, first_rate: point.rate, last_rate: point.rate }
  next = points.get(index + 1) else return flat
  Piece { ..flat, until: next.age, last_rate: if is_sloped { next.rate } else { point.rate } }
}

// Returns the mean rate between two ages in the piece. It weights the rates at the piece's ends,
// since subtracting one from the other would lose the digits of a line that has nearly faded.
inline fn Piece.mean_rate(self, from: F64, until: F64) -> Wide {
  if @first_rate == @last_rate { return Wide(@first_rate) }
  half = (until - from) / 2.0
  first = Wide(@first_rate).times(Wide(@until - until + half))
  last = Wide(@last_rate).times(Wide(from - @from + half))
  first.plus(last).over(Wide(@until - @from))
}

inline fn Piece.area(self, from: F64, until: F64) -> Wide {
  @mean_rate(from, until).times(Wide(until - from))
}

// Returns the first age by which this area has built up. The rest of the piece has at least that.
fn Piece.age_with_area(self, from: F64, area: Wide) -> F64 {
  var rate = @mean_rate(from, from)
  if @first_rate != @last_rate {
    // Along a straight line, the square of the rate changes in step with the area.
    share = area.over(@area(from, @until))
    first = rate.times(rate).times(Wide(max(1.0 - share.float(), 0.0)))
    last = Wide(@last_rate).times(Wide(@last_rate)).times(share)
    rate = rate.plus(first.plus(last).pow(0.5)).times(Wide(0.5))
  }

  // Rounding the age down would put an event before its risk.
  time = area.over(rate).float()
  age = from + time
  min(if age == from or age - from < time { age.nextafter(forever) } else { age }, @until)
}
