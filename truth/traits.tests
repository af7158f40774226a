import ../common/numbers { forever }
import ../common/statistics { fits, is_share_near }

fn histories(take source: Source, count: Size = 5000) -> List<History> {
  trait = Trait { name: "dose", source }
  sampler = Sampler(trait)
  List.filled_by(count, id => sampler.draw(id, Seed(3).child(id)))
}

fn values(take source: Source) -> List<F64> {
  histories(source).map(history => F64(history.initial))
}

test "each source has its distribution" {
  expect is_share_near(values(:chance(0.3)).count(value => value == 1.0), 5000, 0.3)
  expect values(:chance(0.0)).all(value => value == 0.0)
  expect values(:chance(1.0)).all(value => value == 1.0)
  expect values(:uniform(low: 3.0, high: 3.0)).all(value => value == 3.0)
  expect fits(values(:uniform(low: -2.0, high: 6.0)), x => (x + 2.0) / 8.0)
  expect fits(values(:normal(mean: 5.0, sd: 2.0)), x => 0.5 + 0.5 * ((x - 5.0) / 8.0.sqrt()).erf())
}

test "a switch comes on at an age drawn from its hazard, or never" {
  switches = histories(:switches_on(:gompertz(rate: 1.0, growth: -1.0)))
  expect switches.all(
    history => history.initial == 0.0 and history.changes.all(c => c.value == 1.0)
  )

  ages =
    switches.map(history => if history.changes.first() is some(c) { F64(c.age) } else { forever })
  expect fits(ages, age => 1.0 - ((-age).exp() - 1.0).exp())
}

test "a change holds from its own age on" {
  history = History {
    initial: 7.0,
    changes: [Change { age: 1.0, value: 8.0 }, Change { age: 2.0, value: 9.0 }],
  }

  expect [0.0, 0.99, 1.0, 1.99, 2.0, forever].map(age => F64(history.value_at(age)))
    == [7.0, 7.0, 8.0, 8.0, 9.0, 9.0]
}

test "a history up to an age keeps a change at that very age" {
  changes: Changes = [Change { age: 0.0, value: 8.0 }, Change { age: 2.0, value: 9.0 }]
  history = History { initial: 7.0, changes }
  expect history.up_to(1.99) == History { initial: 7.0, changes: [changes[0]] }
  expect history.up_to(2.0) == history
}

test "given histories go to the subjects in order" {
  given: List<History> = [History { initial: 4.0 }, History { initial: 2.0 }]
  expect histories(:given(given), 2) == given
  expect histories(:given(given), 3) fails :too_few_histories("dose", 2)
}

test "a source with no sensible values is refused" {
  expect histories(:uniform(low: 1.0, high: 0.0)) fails :empty_range("dose")
  expect histories(:normal(mean: 1e308, sd: 1e308)) fails :too_large("a value of dose")
}
