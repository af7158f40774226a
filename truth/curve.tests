import ../common/numbers { forever }
import ../common/search { first_age }
import ./points { Point }

// Rates differ so much that a small one is lost in the area before it, and some are zero.
type Level = Int where 0 <= it <= 4

fn points_of(levels: [Level]) -> List<Point> {
  rates = [0.0, 1e-20, 0.5, 3.0, 1e20]
  List.filled_by(levels.size, at => Point { age: F64(at), rate: rates[levels[at]] })
}

// Adds up the area between two ages one piece at a time. It shares no code with what it checks.
fn plain_area(hazard: Hazard, from: F64, until: F64) -> F64 {
  (points, is_sloped) = match hazard {
    :steps(own) => (own[..], false)
    :lines(own) => (own[..], true)
    :sum(parts) => return parts.sum(part => plain_area(part, from, until))
    :constant(rate) if rate == 0.0 => return 0.0
    else => panic("the test has no other curves")
  }

  var area = 0.0
  for at in 1..points.size {
    (left, right) = (points[at - 1], points[at])
    (start, end) = (max(from, left.age), min(until, right.age))
    if start >= end { continue }

    share = if is_sloped { ((start + end) / 2.0 - left.age) / (right.age - left.age) } else { 0.0 }
    area += (left.rate * (1.0 - share) + right.rate * share) * (end - start)
  }

  last = points[points.size - 1]
  if last.rate > 0.0 and until > last.age { area += last.rate * (until - max(from, last.age)) }
  area
}

// Expects an area between two ages, and its inverse, to be what adding up the pieces gives.
fn expect_plain(hazard: Hazard, from: F64, until: F64, found: F64, age_at: fn(F64) -> F64) {
  area = plain_area(hazard, from, until)
  expect area * (1.0 - 1e-13) <= found <= area * (1.0 + 1e-13)

  // This isn't the area up to any point, where rounding could go to either end of a pause.
  risk = min(area, 1e30) * 0.7182818
  age = if risk == 0.0 {
    from
  } else {
    first_age(from, forever, end => plain_area(hazard, from, end) >= risk)
  }

  expect age * (1.0 - 1e-11) <= age_at(risk) <= age * (1.0 + 1e-11)
}

test "a curve and its hazard agree with adding up one piece at a time" (
  levels: [Level; 70],
  size: u8,
  first: u8,
  length: u8,
) {
  points = points_of(levels[..size % 70 + 1])
  hazard = each(
    Hazard.steps(points),
    :lines(points),
    :sum([:steps(points), :sum([:lines(points), :constant(0.0)])]),
  )

  curve = Curve(hazard)
  from = F64(first) / 4.0
  until = each(from + F64(length) / 4.0, forever)
  area = curve.area_between(from, until).float()
  expect_plain(hazard, from, until, area, risk => curve.age_after(from, Wide(risk)))
  expect_plain(hazard, 0.0, until, hazard.accumulated(until), risk => hazard.age_at(risk))
}
