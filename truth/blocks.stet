// A drawn curve whose pieces have been added up in advance, so that the area between any two ages
// takes a few steps, and keeps its digits however it's scaled.

import ../common/numbers { forever }
import ../common/wide { Wide }
import ./points { Drawing, Piece, Point }

// The levels have the areas of the pieces, then of each two of those, of each four, and so on. Any
// run of pieces is a few of these. A running total would be simpler, but subtracting one from
// another would lose the area of a curve that has faded.
pub type Blocks { points: List<Point>, is_sloped: Bool, levels: List<List<Wide>> }

pub Blocks is Equal

pub fn Blocks.new(drawing: Drawing) -> Blocks {
  var levels = List<List<Wide>>()
  var areas = List.filled_by(drawing.points.size - 1, index => {
    (rate, time) = drawing.mean_rate_and_time(index)
    Wide(rate).times(Wide(time))
  })

  while not areas.is_empty() {
    pairs = List.filled_by(areas.size / 2, at => areas[2 * at].plus(areas[2 * at + 1]))
    levels.push(replace(edit areas, pairs))
  }

  Blocks { points: drawing.points, is_sloped: drawing.is_sloped, levels }
}

// It has no vectors, but `simd` lets it use a newer processor's shifts, which saves about a sixth.
pub simd fn Blocks.area_between(self, from: F64, until: F64) -> Wide {
  index = @last_passed(from)
  first = @piece(index)
  if until <= first.until { return first.area(from, until) }

  head = first.area(from, first.until)
  (last, before) = @add_pieces(index + 1, head, (end, _) => @points[end].age <= until)
  before.plus(last.area(last.from, until))
}

// The inverse of `area_between`, for an area that's over 0. It adds up the pieces in the same
// order, so that they round alike.
pub fn Blocks.age_after(self, from: F64, area: Wide) -> F64 {
  index = @last_passed(from)
  first = @piece(index)
  head = first.area(from, first.until)
  if first.until == forever or not head.is_under(area) { return first.age_with_area(from, area) }

  (last, before) = @add_pieces(index + 1, head, (_, through) => through.is_under(area))
  last.age_with_area(last.from, area.minus(before))
}

// Adds whole pieces to an area while they fit. Returns the next piece, and the sum. `fits` is given
// the point at which some pieces end, and what the area would be there.
inline fn Blocks.add_pieces(
  self,
  first: Int,
  head: Wide,
  fits: fn(Int, Wide) -> Bool,
) -> (Piece, Wide) {
  // It takes ever larger blocks until one doesn't fit, and then ever smaller ones.
  var index = first, level = 0, area = head
  while level >= 0 {
    end = index + (1 << level)
    if end < @points.size {
      through = area.plus(@levels[level][index >> level])
      if fits(end, through) {
        (index, area) = (end, through)
        if (index >> level) % 2 == 0 { level += 1 }
        continue
      }
    }

    level -= 1
  }

  (@piece(index), area)
}

inline fn Blocks.last_passed(self, age: F64) -> Int {
  @points.partition_point(point => point.age <= age) - 1
}

inline fn Blocks.piece(self, index: Int) -> Piece {
  Drawing { points: @points, is_sloped: @is_sloped }.piece(index)
}
