// A hazard that's been made ready for many subjects. Every lifetime, onset and dropout comes from
// one of these. Unlike a Hazard, it measures from any age, its areas may be scaled, and its time
// hardly depends on the number of points. The two add in different orders, so their last digits may
// differ, and neither can answer for the other.

import ../common/search { first_age_with_area }
import ../common/wide { Wide }
import ./blocks { Blocks }
import ./formula { Formula }
import ./hazard { Hazard }

// The risks of the parts add up.
pub type Curve { parts: List<Part> }

pub Curve is Equal

type Part = formula(Formula) | drawn(Blocks)

pub fn Curve.new(hazard: Hazard) -> Curve {
  var parts = List<Part>()
  add_parts(edit parts, hazard)
  Curve { parts }
}

fn add_parts(edit parts: List<Part>, hazard: Hazard) {
  match hazard.form() {
    :formula(formula) => parts.push(:formula(formula))
    :drawn(drawing) => parts.push(:drawn(Blocks(drawing)))
    :sum(inner) => for part in inner { add_parts(edit parts, part) }
  }
}

pub inline fn Curve.area_between(self, from: F64, until: F64) -> Wide {
  wide.sum_of(@parts, part => part.area_between(from, until))
}

// The inverse of `area_between`.
pub inline fn Curve.age_after(self, from: F64, area: Wide) -> F64 {
  if area.is_zero() { return from }
  if @parts is [part] { return part.age_after(from, area) }
  first_age_with_area(from, area, age => @area_between(from, age))
}

fn Part.area_between(self, from: F64, until: F64) -> Wide {
  match self {
    :formula(formula) => formula.area_between(from, until)
    :drawn(blocks) => blocks.area_between(from, until)
  }
}

fn Part.age_after(self, from: F64, area: Wide) -> F64 {
  match self {
    :formula(formula) => formula.age_after(from, area)
    :drawn(blocks) => blocks.age_after(from, area)
  }
}
