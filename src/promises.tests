test "a promise to fly has a quarter of slack" {
  promise = Promise.fly(100, 2)
  expect promise.is_kept_by([0, 0, 75, 0, 0, 0])
  expect promise.is_kept_by([0, 0, 75, 25, 0, 0])
  expect promise.is_kept_by([0, 0, 200, 0, 0, 0])
  expect not promise.is_kept_by([0, 0, 74, 0, 0, 0])
  expect not promise.is_kept_by([0, 0, 75, 26, 0, 0])
  expect not promise.is_kept_by([0, 0, 0, 100, 0, 0])
}

test "only the number at the promised hour makes a promise fall short" {
  expect Promise.fly(100, 2).falls_short([0, 0, 74, 26, 0, 0])
  expect not Promise.fly(100, 2).falls_short([0, 0, 75, 200, 0, 0])
  expect not Promise.stay_home.falls_short([1, 0, 0, 0, 0, 0])
}

test "a token flight at the promised hour doesn't cover a large one later" {
  expect not Promise.fly(1, 2).is_kept_by([0, 0, 1, 100, 0, 0])
}

test "a single ant breaks a promise to stay home" {
  expect Promise.stay_home.is_kept_by([0, 0, 0, 0, 0, 0])
  expect not Promise.stay_home.is_kept_by([0, 0, 0, 0, 0, 1])
}

test "a whisper hides the hour, but not the number" {
  word = Word { promise: :fly(50, 3), turn: 0, hidden_from: [false, false, true, false, false] }
  expect word.heard_by(1) == :fly(50, 3)
  expect word.heard_by(2) == :whisper(50)
}
