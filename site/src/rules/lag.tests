pub fn lag_of(days: [Size], lost: Size = 0) -> Lag {
  var lag = Lag()
  for taken in days { lag.learn(:took(taken)) }
  for _ in 0..lost { lag.learn(:lost) }
  lag
}

test "the chance falls as the days pass" {
  lag = lag_of([1, 2, 2, 3, 3, 3, 4, 6], lost: 1)
  expect [0, 1, 2, 3, 4, 5, 6].map(waited => lag.chance(waited)) == [80, 77, 71, 50, 33, 33, 0]
  expect (lag.days_to_wait(50), lag.days_to_wait(51), lag.days_to_wait(100)) == (4, 3, 0)
}

test "the expected day moves out once the usual one has passed" {
  lag = lag_of([6, 1, 2, 2, 2, 3, 9])
  expect lag.usual() == 2 and lag.expected(2) == 6 and lag.expected(9) is none
}

test "with no history, nothing is expected" {
  expect Lag().chance(0) == 0 and Lag().usual() is none
}

test "old habits are forgotten" {
  var lag = lag_of([9, 9, 9], lost: 5)
  for _ in 0..memory_size { lag.learn(:took(1)) }
  expect lag.usual() == 1 and lag.count(:lost) == 0 and lag.chance(1) == 0
}
