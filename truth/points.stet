// A curve that's drawn through points, as steps or as straight lines.

import ../common/numbers { NonNegative, forever }
import ../common/wide { Wide }

pub data Point { age: NonNegative, rate: NonNegative }

pub type Points = List<Point>
  where it.size > 0 and it[0].age == 0.0, "must start at age 0",
    every i in 1..it.size { it[i - 1].age < it[i].age }, "must be in order of age"

// The areas of a curve's pieces, then of each two of those, of each four, and so on. Any run of
// pieces is a few of these. A running total would be simpler, but subtracting one from another
// would lose the area of a curve that has faded. With no blocks, pieces are added one at a time in
// floats, which is enough for an area that won't be scaled.
pub type Blocks = List<List<Wide>>

pub fn blocks_of(points: [Point], is_sloped: Bool) -> Blocks {
  var blocks = Blocks()
  var areas = List.filled_by(points.size - 1, index => {
    (rate, time) = sides_of(points, index, is_sloped)
    Wide(rate).times(Wide(time))
  })

  while not areas.is_empty() {
    pairs = List.filled_by(areas.size / 2, at => areas[2 * at].plus(areas[2 * at + 1]))
    blocks.push(replace(edit areas, pairs))
  }

  blocks
}

pub fn area_under(
  points: [Point],
  blocks: [List<Wide>],
  from: F64,
  until: F64,
  is_sloped: Bool,
) -> Wide {
  first = last_passed(points, from)
  piece = piece_at(points, first, is_sloped)
  if until <= piece.until { return piece.area(from, until) }

  head = piece.area(from, piece.until)
  (index, area) =
    add_pieces(points, blocks, first + 1, is_sloped, head, (end, _) => points[end].age <= until)
  last = piece_at(points, index, is_sloped)
  area.plus(last.area(last.from, until))
}

// The inverse of `area_under`. It adds up the pieces in the same order, so that they round alike.
pub fn age_with_area(
  points: [Point],
  blocks: [List<Wide>],
  from: F64,
  area: Wide,
  is_sloped: Bool,
) -> F64 {
  first = last_passed(points, from)
  piece = piece_at(points, first, is_sloped)
  head = piece.area(from, piece.until)
  if piece.until == forever or not head.is_under(area) { return piece.age_with_area(from, area) }

  (index, before) =
    add_pieces(points, blocks, first + 1, is_sloped, head, (_, through) => through.is_under(area))
  last = piece_at(points, index, is_sloped)
  last.age_with_area(last.from, area.minus(before))
}

// Adds whole pieces to an area while they fit. Returns the first that's left, and the sum. `fits`
// is given the point at which some pieces end, and what the area would be there.
inline fn add_pieces(
  points: [Point],
  blocks: [List<Wide>],
  first: Int,
  is_sloped: Bool,
  before: Wide,
  fits: fn(Int, Wide) -> Bool,
) -> (Int, Wide) {
  var index = first
  if blocks.is_empty() {
    var sum = before.float()
    while index + 1 < points.size {
      (rate, time) = sides_of(points, index, is_sloped)
      if not fits(index + 1, Wide(sum + rate * time)) { break }
      (index, sum) = (index + 1, sum + rate * time)
    }

    return (index, Wide(sum))
  }

  // It takes ever larger blocks until one doesn't fit, and then ever smaller ones.
  var level = 0, area = before
  while level >= 0 {
    end = index + (1 << level)
    if end < points.size {
      through = area.plus(blocks[level][index >> level])
      if fits(end, through) {
        (index, area) = (end, through)
        if (index >> level) % 2 == 0 { level += 1 }
        continue
      }
    }

    level -= 1
  }

  (index, area)
}

// Returns the mean rate and the time from this point to the next.
inline fn sides_of(points: [Point], index: Int, is_sloped: Bool) -> (F64, F64) {
  (point, next) = (points[index], points[index + 1])
  rate = if is_sloped { point.rate + (next.rate - point.rate) / 2.0 } else { point.rate }
  (rate, next.age - point.age)
}

fn last_passed(points: [Point], age: F64) -> Int {
  points.partition_point(point => point.age <= age) - 1
}

// The part of a curve from one of its points to the next. The last piece is flat, and never ends.
data Piece { from: F64, until: F64, first_rate: F64, last_rate: F64 }

inline fn piece_at(points: [Point], index: Int, is_sloped: Bool) -> Piece {
  point = points[index]
  flat = Piece { from: point.age, until: forever, first_rate: point.rate, last_rate: point.rate }
  next = points.get(index + 1) else return flat
  Piece { ..flat, until: next.age, last_rate: if is_sloped { next.rate } else { point.rate } }
}

// Returns the mean rate between two ages in the piece. It weights the rates at the piece's ends,
// since subtracting one from the other would lose the digits of a line that has nearly faded.
inline fn Piece.mean_rate(self, from: F64, until: F64) -> Wide {
  if @first_rate == @last_rate { return Wide(@first_rate) }
  half = (until - from) / 2.0
  first = Wide(@first_rate).times(Wide(@until - until + half))
  last = Wide(@last_rate).times(Wide(from - @from + half))
  first.plus(last).over(Wide(@until - @from))
}

inline fn Piece.area(self, from: F64, until: F64) -> Wide {
  @mean_rate(from, until).times(Wide(until - from))
}

// Returns the first age by which this area has built up. The rest of the piece has at least that,
// unless it's the last and its rate is zero.
fn Piece.age_with_area(self, from: F64, area: Wide) -> F64 {
  var rate = @mean_rate(from, from)
  if @first_rate != @last_rate {
    // Along a straight line, the square of the rate changes in step with the area.
    share = area.over(@area(from, @until))
    first = rate.times(rate).times(Wide(max(1.0 - share.float(), 0.0)))
    last = Wide(@last_rate).times(Wide(@last_rate)).times(share)
    rate = rate.plus(first.plus(last).pow(0.5)).times(Wide(0.5))
  }

  // Rounding the age down would put an event before its risk.
  time = area.over(rate).float()
  age = from + time
  min(if age == from or age - from < time { age.nextafter(forever) } else { age }, @until)
}
