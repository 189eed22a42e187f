import json

const sample: Str = `
  {
    "actions": [{"name": "browse", "path": "/"}, {"name": "buy", "path": "/buy"}],
    "stages": [{"type": "plateau", "rate": 400, "seconds": 1, "mix": {"browse": 1, "buy": 1}}],
    "interval_seconds": 1,
    "tolerance_percent": 2
  }
  `

// Each generator's report is the rate that it followed, and how many times it browsed and bought.
fn marks_for(planned: Rate, shares: [Rate], reports: [(Rate, Size, Size)]) -> List<Mark> {
  var combined = Results(2)
  for number, (rate, browsed, bought) in reports {
    var tallies = List.filled(2, Tally { asked: rate / 2 })
    tallies[0].times.add(10, browsed)
    tallies[1].times.add(10, bought)
    expect combined.add(number, rate, tallies)
  }

  marks(json.decode<Plan>(sample), Evidence {
    progress: :over,
    planned,
    weights: [1, 1],
    shares,
    results: combined,
  })
}

test "an interval is trusted if its load was delivered, within the tolerance" {
  expect marks_for(400, [200, 200], [(200, 100, 100), (200, 98, 98)]) == []
  expect marks_for(400, [400, 0], [(400, 204, 204)]) == []
  expect marks_for(0, [], []) == []
}

test "each way of missing the intended load has its mark" {
  expect marks_for(400, [], []) == [:unassigned_load, :too_little_load]
  expect marks_for(400, [200], [(200, 100, 100)]) == [:unassigned_load, :too_little_load]
  expect marks_for(400, [398, 2], [(398, 199, 199)]) == [:missing_result]
  expect marks_for(400, [396, 4], [(396, 198, 198), (4, 1, 1)]) == [:overloaded_generator]
  expect marks_for(400, [400], [(400, 204, 205)]) == [:too_much_load]
  expect marks_for(400, [400], [(400, 400, 0)]) == [:wrong_mix]
}

test "a generator that never heard of a raise isn't blamed, but the interval is marked" {
  expect marks_for(400, [400], [(200, 100, 100)]) == [:too_little_load]
}

// These mixes divide each of the rates exactly, so rounding plays no part.
test "whatever rate was followed, an interval is trusted just when each action is near the plan" {
  (tolerance, followed, buy_percent) = (each(0, 5, 20), each(70, 80, 90, 100), each(0, 10, 50))
  plan = Plan { ..json.decode<Plan>(sample), tolerance_percent: tolerance }
  wanted: List<Size> = [100 - buy_percent, buy_percent]
  for browsed in max(wanted[0] - 25, 0)..=wanted[0] + 25 {
    for bought in max(wanted[1] - 20, 0)..=wanted[1] + 20 {
      sent = [browsed, bought]
      var tallies = wanted.map(count => Tally { asked: count * followed / 100 })
      var combined = Results(2)
      for i, count in sent { tallies[i].times.add(10, count) }
      expect combined.add(0, followed, tallies)

      evidence = Evidence {
        progress: :over,
        planned: 100,
        weights: wanted,
        shares: [100],
        results: combined,
      }

      is_near = [0, 1].all(i => (sent[i] - wanted[i]).abs() * 100 <= wanted[i] * tolerance)
      has_kept_up = sent.sum() * 100 >= followed * (100 - tolerance)
      expect marks(plan, evidence).is_empty() == (is_near and has_kept_up)
    }
  }
}
