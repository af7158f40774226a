// Checks that the time for each subject hardly grows with the points in a curve, and grows about in
// proportion to the number of effects. Each job is timed against itself at a smaller size, so the
// speed of the machine doesn't matter.

import lifetimes {
  Cause, Dropout, Effect, Hazard, Model, Plan, Point, Problem, Source, Study, Trait,
}

// Each is a place where a model or a plan can have a curve.
type Use = cause | scaled_cause | switch | dropout | scaled_dropout

type Shape = steps | lines | sum | after_a_spike

fn curve_of(shape: Shape, size: Size) -> Hazard {
  var points = List.filled_by(size, at => {
    age = 100.0 * F64(at) / F64(size)
    Point { age, rate: 0.00005 * (0.09 * age).exp() }
  })

  match shape {
    :steps => :steps(points)
    :lines => :lines(points)
    :sum => :sum([:steps(points), :sum([:lines(points), :constant(0.001)])])
    :after_a_spike => {
      points[0].rate = 1e30
      :steps(points)
    }
  }
}

fn run_curve(use: Use, curve: Hazard, count: Size) -> Size {
  // The first effect lets subjects live through a spike.
  effects: List<Effect> = [
    Effect { trait: "born", ratio: 1e-40, until: 1.0 },
    Effect { trait: "ill", ratio: 2.0 },
  ]

  flat = Hazard.constant(0.02)
  model = Model {
    causes: [
      Cause {
        name: "death",
        hazard: if use is :cause | :scaled_cause { curve } else { flat },
        effects: if use is :scaled_cause { effects } else { [] },
      },
    ],
    traits: [
      Trait { name: "born", source: :chance(1.0) },
      Trait { name: "ill", source: :switches_on(if use is :switch { curve } else { flat }) },
    ],
  }

  cohort = model.draw(count, seed: 1)
  if use is not :dropout | :scaled_dropout { return cohort.subjects.size }

  dropout = Dropout { rate: 1.0, curve, effects: if use is :scaled_dropout { effects } else { [] } }
  study = Study.tuned(cohort, Plan { end: :after(99.0), dropout }, unfinished_share: 0.5)
  lifetimes.staying_csv(study).size
}

// Each is a way for an effect to change during a life.
type Varying = by_its_trait | by_age | by_both

fn run_effects(varying: Varying, is_dropout: Bool, size: Size, count: Size) -> Size {
  names = List.filled_by(size, at => "diagnosis {at}")
  source: Source = if varying is :by_age { :chance(0.5) } else { :switches_on(:constant(0.01)) }
  effects = List.filled_by(size, at => {
    effect = Effect { trait: names[at], ratio: 1.0001 }
    from = 50.0 * F64(at) / F64(size)
    if varying is :by_its_trait { effect } else { Effect { ..effect, from, until: from + 40.0 } }
  })

  model = Model {
    causes: [
      Cause {
        name: "death",
        hazard: :constant(0.01),
        effects: if is_dropout { [] } else { effects },
      },
    ],
    traits: names.map(name => Trait { name, source }),
  }

  cohort = model.draw(count, seed: 1)
  if not is_dropout { return cohort.subjects.size }
  study = Study.tuned(
    cohort,
    Plan { end: :after(99.0), dropout: Dropout { effects } },
    unfinished_share: 0.7,
  )
  lifetimes.staying_csv(study).size
}

// Returns whether the large job ever takes at most this many times as long as the small one. A busy
// machine may spoil a try or two.
fn is_within(
  limit: F64,
  name: Str,
  small: fn() -> Size fails Problem,
  large: fn() -> Size fails Problem,
) -> Bool {
  for _ in 0..5 {
    ratio = seconds(large) / seconds(small)
    Console.print("{name}: {ratio.to_fixed(1)} times as long")
    if ratio <= limit { return true }
  }

  false
}

fn seconds(job: fn() -> Size fails Problem) -> F64 {
  start = Clock.monotonic()
  if job() == 0 { panic("each job has some subjects") }
  (Clock.monotonic() - start).float_seconds()
}

fn main() -> u8 {
  for shape in Shape.all {
    (small, large) = (curve_of(shape, 100), curve_of(shape, 10_000))
    for use in Use.all {
      name = "100 times the points, as {shape} for {use}"
      if not is_within(
        6.0,
        name,
        () => run_curve(use, small, 5000),
        () => run_curve(use, large, 5000),
      ) {
        return 1
      }
    }
  }

  // The larger model has a twentieth of the subjects.
  for varying in Varying.all {
    for is_dropout in [false, true] {
      name = "20 times the effects, varying {varying}, on {if is_dropout { "dropout" } else { "a cause" }}"
      if not is_within(
        4.0,
        name,
        () => run_effects(varying, is_dropout, 50, 4000),
        () => run_effects(varying, is_dropout, 1000, 200),
      ) {
        return 1
      }
    }
  }

  0
}
