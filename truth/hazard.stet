// A hazard as the user describes it, and the two questions that she can ask of one. Subjects are
// drawn from a Curve instead.

import ../common/numbers { Finite, NonNegative, Positive }
import ../common/search { first_age_with_area }
import ../common/wide { Wide }
import ./formula { Formula }
import ./points { Drawing, Points }

// The risk of an event at each age, per unit of time, among those who haven't had it yet.
pub type Hazard =
  | constant(rate: NonNegative)
  // Survival is exp(-(age / scale)^shape). The risk rises with age if the shape is over 1.
  | weibull(shape: Positive, scale: Positive)
  // The risk is rate * exp(growth * age). If growth is negative, some never have the event.
  | gompertz(rate: Positive, growth: Finite)
  // Survival is 1 / (1 + (age / median)^shape).
  | log_logistic(shape: Positive, median: Positive)
  // The logarithm of the age is normal, with standard deviation sigma.
  | log_normal(median: Positive, sigma: Positive)
  // Each point's rate holds until the next point, as in a life table.
  | steps(Points)
  // Straight lines join the points, and the last rate holds from then on.
  | lines(Points)
  // The risks add up. A falling curve and a rising one make a bathtub.
  | sum(List<Hazard>)

// The three ways in which a hazard's area is worked out.
pub type Form = formula(Formula) | drawn(Drawing) | sum([Hazard])

internal inline fn Hazard.form(self) -> Form {
  match self {
    :constant(rate) => :formula(:constant(rate))
    :weibull(shape, scale) => :formula(:weibull(shape, scale))
    :gompertz(rate, growth) => :formula(:gompertz(rate, growth))
    :log_logistic(shape, median) => :formula(:log_logistic(shape, median))
    :log_normal(median, sigma) => :formula(:log_normal(median, sigma))
    :steps(points) => :drawn(Drawing { points, is_sloped: false })
    :lines(points) => :drawn(Drawing { points, is_sloped: true })
    :sum(parts) => :sum(parts)
  }
}

// Returns the area under the curve from birth to this age, which may be infinite. The chance of
// getting that far without the event is exp(-area).
pub fn Hazard.accumulated(self, age: F64) -> F64 {
  require age >= 0.0

  @area_by(age).float()
}

// Returns the first age by which this much risk has accumulated, or infinity if it never does.
pub fn Hazard.age_at(self, risk: F64) -> F64 {
  require risk >= 0.0

  if risk == 0.0 { return 0.0 }
  match @form() {
    :formula(formula) => formula.age_after(0.0, Wide(risk))
    :drawn(drawing) => drawing.age_at(Wide(risk))
    :sum(_) => first_age_with_area(0.0, Wide(risk), age => @area_by(age))
  }
}

fn Hazard.area_by(self, age: F64) -> Wide {
  match @form() {
    :formula(formula) => formula.area_between(0.0, age)
    :drawn(drawing) => drawing.accumulated(age)
    :sum(parts) => wide.sum_of(parts, part => part.area_by(age))
  }
}
