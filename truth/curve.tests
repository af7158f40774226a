import ../common/numbers { forever }
import ./points { Point }

// Rates differ so much that a small one is lost in the area before it, and some are zero.
type Level = Int where 0 <= it <= 4

fn points_of(levels: [Level]) -> List<Point> {
  rates = [0.0, 1e-20, 0.5, 3.0, 1e20]
  List.filled_by(levels.size, at => Point { age: F64(at), rate: rates[levels[at]] })
}

test "a curve agrees with adding up its hazard one piece at a time" (
  levels: [Level; 70],
  size: u8,
  first: u8,
  length: u8,
) {
  points = points_of(levels[..size % 70 + 1])
  hazard = each(
    Hazard.steps(points),
    :lines(points),
    :sum([:steps(points), :sum([:lines(points), :constant(0.0)])]),
  )

  curve = Curve(hazard)
  from = F64(first) / 4.0
  until = each(from + F64(length) / 4.0, forever)
  area = hazard.area_between(from, until).float()
  expect area * (1.0 - 1e-13) <= curve.area_between(from, until).float() <= area * (1.0 + 1e-13)

  // This isn't the area up to any point, where rounding could go to either end of a pause.
  risk = Wide(min(area, 1e30) * 0.7182818)
  age = hazard.age_after(from, risk)
  expect age * (1.0 - 1e-11) <= curve.age_after(from, risk) <= age * (1.0 + 1e-11)
}
