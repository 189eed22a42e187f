import json

const sample: Str = `
  {
    "actions": [{"name": "browse", "path": "/"}, {"name": "buy", "path": "/buy"}],
    "stages": [{"type": "plateau", "rate": 400, "seconds": 1, "mix": {"browse": 1, "buy": 1}}],
    "interval_seconds": 1,
    "tolerance_percent": 2
  }
  `

// Each generator's report is the rate that it followed, and how many times it browsed and bought.
fn marks_for(planned: Rate, shares: [Rate], reports: [(Rate, Size, Size)]) -> List<Mark> {
  var combined = Results(2)
  for number, (rate, browsed, bought) in reports {
    var tallies = List.filled(2, Tally { asked: rate / 2 })
    tallies[0].times.add(10, browsed)
    tallies[1].times.add(10, bought)
    expect combined.add(number, rate, tallies)
  }

  marks(json.decode<Plan>(sample), Evidence { progress: :over, planned, shares, results: combined })
}

test "an interval is trusted if its load was delivered, within the tolerance" {
  expect marks_for(400, [200, 200], [(200, 100, 100), (200, 98, 98)]) == []
  expect marks_for(400, [400, 0], [(400, 204, 204)]) == []
  expect marks_for(0, [], []) == []
}

test "each way of missing the intended load has its mark" {
  expect marks_for(400, [], []) == [:unassigned_load, :too_little_load]
  expect marks_for(400, [200], [(200, 100, 100)]) == [:unassigned_load, :too_little_load]
  expect marks_for(400, [398, 2], [(398, 199, 199)]) == [:missing_result]
  expect marks_for(400, [396, 4], [(396, 198, 198), (4, 1, 1)]) == [:overloaded_generator]
  expect marks_for(400, [400], [(400, 204, 205)]) == [:too_much_load]
  expect marks_for(400, [400], [(400, 400, 0)]) == [:wrong_mix]
}

test "a generator that never heard of a raise isn't blamed, but the interval is marked" {
  expect marks_for(400, [400], [(200, 100, 100)]) == [:too_little_load]
}
