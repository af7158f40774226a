type Billionths = Int where 0 <= it <= 600_000_000_000_000

test "a later time never has an earlier age" (start: Billionths, due: Billionths) {
  timeline = Timeline { start: F64.from_decimal(start, -9), is_on_paper: each(true, false) }
  var time = F64.from_decimal(due, -9)
  for _ in 0..5 { time = time.nextafter(0.0) }
  for _ in 0..10 {
    next = time.nextafter(1e9)
    expect timeline.start <= timeline.age_after(time) <= timeline.age_after(next)
    time = next
  }
}

test "the time before an age is the last that ends before it" (start: Billionths, gap: Billionths) {
  timeline = Timeline { start: F64.from_decimal(start, -9), is_on_paper: each(true, false) }
  age = each(F64.from_decimal(start + gap + 1, -9), timeline.start.nextafter(1e9), F64.max_value())
  time = timeline.time_before(age)
  expect timeline.age_after(time) < age <= timeline.age_after(time.nextafter(F64.infinity()))
}
