import ./traits { Change }

// Times are whole numbers, so that they often tie. Some values are so large that they wipe out the
// others in a sum, or overflow.
type Tick = Int where 0 <= it <= 7
type Choice = Int where 0 <= it <= 2
data Sample { trait: Choice, ratio: Choice, from: Tick, length: Tick }

const values = [0.0, 1.0, 1.0, -2.5, 0.1, 300.0, 1e18, -1.7e308]

test "the scale agrees with adding up every effect at each step" (
  samples: List<Sample>,
  levels: [[Tick; 9]; 3],
  start: Choice,
) {
  traits = levels.map(own => History {
    initial: values[own[8]],
    changes: List
      .filled_by(8, at => Change { age: F64(at), value: values[own[at]] })
      .filter(change => change.value != 1.0),
  })

  all = samples.map(sample => Term {
    trait: sample.trait,
    log_ratio: [0.7, -0.7, 3.0][sample.ratio],
    from: F64(sample.from),
    until: if sample.length == 7 { forever } else { F64(sample.from + sample.length) },
  })

  terms = Terms(all)
  var scale = Scale(terms, traits, F64(start))
  for tick in 0..15 {
    (age, time) = (F64(start + tick), F64(tick))
    var log = 0.0, size = 1.0, next_bound = forever, next_change = forever
    for term in all {
      part = term.log_ratio * traits[term.trait].value_at(age)
      if term.from <= time < term.until { (log, size) = (log + part, size + part.abs()) }
      for bound in [term.from, term.until] {
        if bound > time { next_bound = min(next_bound, bound) }
      }

      for change in traits[term.trait].changes {
        if change.age > age { next_change = min(next_change, change.age) }
      }
    }

    found = scale.log_at(age, time)
    expect if log.is_finite() { found.is_near(log, 1e-11 * size) } else { not found.is_finite() }
    expect scale.next_bound() == next_bound and scale.next_change() == next_change
  }
}

test "huge effects that cancel leave the others as they were" {
  huge = History {
    initial: 0.0,
    changes: [Change { age: 1.0, value: 1e18 }, Change { age: 2.0, value: 0.0 }],
  }

  traits = [huge, History { initial: 0.25 }]
  term = Term { trait: 0, log_ratio: 1.0, from: 0.0, until: forever }
  terms = Terms([term, Term { ..term, log_ratio: -1.0 }, Term { ..term, trait: 1 }])
  var scale = Scale(terms, traits, 0.0)
  for age in [0.0, 1.0, 2.0] { expect scale.log_at(age, age) == 0.25 }
}
