import ../common/statistics { fits, is_share_near }
import ../test/helpers { becomes, step_at }
import ./effect { Effect }

const wear = Cause { name: "wear", hazard: :weibull(shape: 2.0, scale: 2.0) }
const shock = Cause { name: "shock", hazard: :constant(0.5) }

fn lifetimes(subjects: [Subject]) -> List<F64> { subjects.map(subject => subject.lifetime()) }

test "competing causes share the failures by their hazards at each age" {
  subjects = Model { causes: [wear, shock] }.draw(20_000, seed: 1).subjects
  expect fits(lifetimes(subjects), age => 1.0 - (-age * age / 4.0 - age / 2.0).exp())

  // The chance of a shock by an age is the integral of 0.5 * survival.
  shocks =
    subjects.map(subject => if subject.failure?.cause == 1 { subject.lifetime() } else { forever })
  expect fits(shocks, age => {
    0.25.exp() * 0.5 * 3.141592653589793.sqrt() * (((age + 1.0) / 2.0).erf() - 0.5.erf())
  })
}

test "a fixed trait gives proportional hazards" {
  model = Model {
    causes: [Cause { ..wear, effects: [Effect { trait: "coated", ratio: 0.25 }] }],
    traits: [Trait { name: "coated", source: :chance(0.5) }],
  }

  subjects = model.draw(20_000, seed: 2).subjects
  for (coated, ratio) in [(0.0, 1.0), (1.0, 0.25)] {
    group = subjects.filter(subject => subject.traits[0].initial == coated)
    expect fits(lifetimes(group), age => 1.0 - (-ratio * age * age / 4.0).exp())
  }
}

test "a trait that switches on gives the illness-death model" {
  model = Model {
    causes: [Cause { ..shock, effects: [Effect { trait: "cracked", ratio: 6.0 }] }],
    traits: [Trait { name: "cracked", source: :switches_on(:constant(1.0)) }],
  }

  // It cracks at a rate of 1, and fails at 0.5 before that and 3 after.
  expect fits(lifetimes(model.draw(20_000, seed: 3).subjects), age => {
    whole = (-1.5 * age).exp()
    1.0 - whole - (whole - (-3.0 * age).exp()) / 1.5
  })
}

test "under a fading risk, some never fail" {
  model = Model { causes: [Cause { name: "relapse", hazard: :gompertz(rate: 1.0, growth: -1.0) }] }
  cured = model.draw(10_000, seed: 4).subjects.count(subject => subject.failure is none)
  expect is_share_near(cured, 10_000, (-1.0).exp())
}

test "the earliest cause wins, and the first listed breaks a tie" {
  expect first_to_strike([3.0, 1.0, 2.0]) == Failure { age: 1.0, cause: 1 }
  expect first_to_strike([forever, 2.0, 2.0]) == Failure { age: 2.0, cause: 1 }
  expect first_to_strike([forever, forever]) is none
}

test "the first listed also wins a tie that a float's precision makes" {
  slow = Cause { name: "a", hazard: step_at(3.15e9) }
  fast = Cause { name: "b", hazard: step_at(3.15e9, after: 9e9) }
  subjects = Model { causes: each([slow, fast], [fast, slow]) }.draw(1000, seed: 1).subjects
  expect subjects.all(subject => subject.failure?.cause == 0)
}

test "an effect that's too large is refused, even after another cause has struck" {
  early = Cause { name: "a", hazard: step_at(1.0) }
  effect = Effect { trait: "x", ratio: 1.0.exp() }
  scaled = Cause { name: "b", hazard: :constant(0.0), effects: [effect] }
  causes: List<Cause> = each([early, scaled], [scaled, early])

  over = Model {
    causes,
    traits: [Trait { name: "x", source: :given([becomes(706.0, age: 50.0)]) }],
  }

  expect over.draw(1, seed: 1) fails :too_large("the effect of the traits on b")

  under = Model {
    causes,
    traits: [Trait { name: "x", source: :given([becomes(704.0, age: 50.0)]) }],
  }

  cohort = under.draw(1, seed: 1)
  expect cohort.subjects[0].failure?.cause == cohort.cause_names.find("a")
}

test "a seed repeats its subjects, however many are drawn" (seed: Int) {
  model = Model {
    causes: [wear, shock],
    traits: [Trait { name: "size", source: :normal(0.0, 1.0) }],
  }

  expect model.draw(20, seed).subjects[..5] == model.draw(5, seed).subjects
  expect model.draw(5, seed).subjects != model.draw(5, seed +% 1).subjects
}

test "adding a cause only cuts short the lives that it ends" {
  before = Model { causes: [wear] }.draw(200, seed: 5).subjects
  for id, subject in Model { causes: [shock, wear] }.draw(200, seed: 5).subjects {
    if subject.failure?.cause == 1 {
      expect subject.lifetime() == before[id].lifetime()
    } else {
      expect subject.lifetime() < before[id].lifetime()
    }
  }
}

test "each cause and trait draws what it would alone, in any order" (seed: Int) {
  traits: List<Trait> = [
    Trait { name: "size", source: :normal(0.0, 1.0) },
    Trait { name: "cracked", source: :switches_on(:constant(1.0)) },
    Trait {
      name: "load",
      source: :given(List.filled_by(12, id => History { initial: F64(id % 3) })),
    },
  ]

  causes: List<Cause> = [
    Cause { ..wear, effects: [Effect { trait: "size", ratio: 2.0 }] },
    Cause { ..shock, effects: [Effect { trait: "cracked", ratio: 3.0 }] },
    Cause { ..shock, name: "rust", effects: [Effect { trait: "load", ratio: 0.5 }] },
  ]

  alone = List.filled_by(3, i => Model { causes: [causes[i]], traits: [traits[i]] }.draw(12, seed))

  // The causes and the traits are listed in different orders.
  order: List<Int> = each([0, 1, 2], [2, 0, 1], [1, 0, 2])
  cohort = Model { causes: order.map(i => causes[i]), traits }.draw(12, seed)
  expect cohort.trait_names == ["size", "cracked", "load"]
  for id, subject in cohort.subjects {
    expect subject.traits == alone.map(own => own.subjects[id].traits[0])
    expect subject.traits[2].initial == F64(id % 3)

    first = alone.min_by(own => own.subjects[id].lifetime()) else panic("there are three")
    failure = subject.failure else panic("everything wears out")
    expect failure.age == first.subjects[id].lifetime()
    expect cohort.cause_names[failure.cause] == first.cause_names[0]
  }
}

test "a model needs causes, and names that tell things apart" {
  size = Trait { name: "size", source: :chance(0.5) }
  expect Model { causes: [] }.draw(1, seed: 0) fails :no_causes
  expect Model { causes: [wear, shock, wear] }.draw(1, seed: 0) fails :duplicate_name("wear")
  expect Model { causes: [wear], traits: [size, size] }.draw(1, seed: 0) fails :duplicate_name(
    "size"
  )
}

test "any model is drawn or refused, with no panic" (model: Model, seed: Int) {
  cohort = model.draw(3, seed) catch _ { return }
  expect cohort.subjects.all(subject => subject.traits.size == model.traits.size)
}
