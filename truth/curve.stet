// A hazard that's been made ready for many subjects, so that each one's time hardly depends on the
// number of its points.

import ../common/search { first_age_with_area }
import ../common/wide { Wide }
import ./hazard { Hazard }
import ./points { Blocks, blocks_of }

// The risks of the parts add up, and none is itself a sum.
pub type Curve { parts: List<Part> }

pub Curve is Equal

data Part { hazard: Hazard, blocks: Blocks }

pub fn Curve.new(hazard: Hazard) -> Curve {
  var parts = List<Part>()
  add_parts(edit parts, hazard)
  Curve { parts }
}

fn add_parts(edit parts: List<Part>, hazard: Hazard) {
  match hazard {
    :sum(inner) => for part in inner { add_parts(edit parts, part) }
    :steps(points) => parts.push(Part { hazard, blocks: blocks_of(points, is_sloped: false) })
    :lines(points) => parts.push(Part { hazard, blocks: blocks_of(points, is_sloped: true) })
    else => parts.push(Part { hazard, blocks: [] })
  }
}

// These two are the hazard's own methods, with each part's blocks.
pub inline fn Curve.area_between(self, from: F64, until: F64) -> Wide {
  wide.sum_of(@parts, part => part.hazard.area_between(from, until, part.blocks))
}

pub inline fn Curve.age_after(self, from: F64, area: Wide) -> F64 {
  if @parts is [part] { return part.hazard.age_after(from, area, part.blocks) }
  if area.is_zero() { return from }
  first_age_with_area(from, area, age => @area_between(from, age))
}
