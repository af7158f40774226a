const failure = Failure { age: 5.0, cause: 1 }

fn window(end: F64, dropout: F64) -> Window { Window { entry: 1.0, end, dropout } }

test "watching reports what came first, and in a tie the failure, and then the end" {
  expect watch(failure, window(end: 6.0, dropout: forever)) == :failed_at(5.0, 1)
  expect watch(failure, window(end: 5.0, dropout: forever)) == :failed_at(5.0, 1)
  expect watch(failure, window(end: 6.0, dropout: 5.0)) == :failed_at(5.0, 1)
  expect watch(failure, window(end: 6.0, dropout: 3.0)) == :dropped_out(3.0)
  expect watch(failure, window(end: 4.0, dropout: 4.5)) == :outlasted(4.0)
  expect watch(failure, window(end: 4.0, dropout: 4.0)) == :outlasted(4.0)
  expect watch(none, window(end: 4.0, dropout: forever)) == :outlasted(4.0)
  expect watch(none, window(end: 4.0, dropout: 1.0)) == :dropped_out(1.0)
}
