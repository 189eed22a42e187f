import ./sample_plans { plateau }

// Each result is an interval, a rate, and how many actions were sent in its 5 seconds.
fn sustained_after(history: [(Size, Rate, Size)]) -> Int {
  plan = Plan { ..plateau(100, 60).decoded(), tolerance_percent: 2 }
  var west = Generator { name: "west", capacity: 400, key_hash: "" }
  for (interval, rate, sent) in history {
    west = west.judged(plan, interval, Effort { rate, sent })
  }

  west.sustained_rate()
}

test "a generator is overloaded if it falls short by more than the tolerance" {
  expect sustained_after([(0, 100, 490)]) == 400
  expect sustained_after([(0, 100, 489)]) == 97
  expect sustained_after([(0, 100, 0)]) == 0
}

test "a generator recovers as far as it shows that it can keep up" {
  expect sustained_after([(0, 100, 200), (1, 30, 150)]) == 40
  expect sustained_after([(0, 100, 200), (1, 70, 350)]) == 70
  expect sustained_after([(0, 100, 200), (1, 100, 500)]) == 400
}

test "the latest interval with any load decides, whatever order the results come in" {
  expect sustained_after([(1, 100, 200), (0, 100, 500)]) == 40
  expect sustained_after([(1, 100, 500), (0, 100, 200)]) == 400
  expect sustained_after([(1, 0, 0), (0, 100, 200)]) == 40
}

test "falling short at a lower rate doesn't make a generator easier to clear" {
  expect sustained_after([(0, 100, 200), (1, 34, 165), (2, 34, 170)]) == 34
}
