import json

fn after_all(grades: [Grade]) -> Progress {
  var progress = Progress.new()
  for grade in grades { progress = progress.after(grade) }
  progress
}

test "passes wait 1 day, then 6, and then the last interval times the ease" {
  expect after_all([4]) == Progress { repetitions: 1, interval_days: 1, ease: 2.5 }
  expect after_all([4, 4]) == Progress { repetitions: 2, interval_days: 6, ease: 2.5 }
  expect after_all([4, 4, 4]) == Progress { repetitions: 3, interval_days: 15, ease: 2.5 }
  expect after_all([4, 4, 4, 4]) == Progress { repetitions: 4, interval_days: 38, ease: 2.5 }
}

test "an interval uses the ease from before the grade" {
  expect after_all([5, 5, 5]) == Progress { repetitions: 3, interval_days: 16, ease: 2.8 }
  expect after_all([3, 3, 3]) == Progress { repetitions: 3, interval_days: 13, ease: 2.08 }
}

test "a grade under 3 starts the card again" {
  expect after_all([5, 5, 5, 2]) == Progress { repetitions: 0, interval_days: 1, ease: 2.48 }
  expect after_all([5, 5, 5, 1]) == Progress { repetitions: 0, interval_days: 1, ease: 2.26 }
  expect after_all([5, 5, 5, 0]) == Progress { repetitions: 0, interval_days: 1, ease: 2.0 }
}

test "the ease stops at 1.3, and can rise again" {
  expect after_all([0, 0, 0, 3]).ease == 1.3
  expect after_all([0, 0, 0, 5]).ease == 1.4
}

test "a saved ease under 1.3 is refused" {
  expect json.try_decode<Progress>(`{"repetitions":0,"interval_days":1,"ease":1.30}`) is not none
  expect json.try_decode<Progress>(`{"repetitions":0,"interval_days":1,"ease":1.29}`) is none
}
