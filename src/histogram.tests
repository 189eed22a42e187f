fn shown_as(ms: Milliseconds) -> Int { longest_in(bucket_of(ms)) }

test shown_as {
  0         => 0
  100       => 100
  101       => 110
  1_000     => 1_000
  1_001     => 1_100
  3_600_000 => 3_600_000
}

test "a few slow responses on one generator don't count as much as many on another" {
  var busy = Histogram {}, quiet = Histogram {}
  busy.add(10, 990)
  quiet.add(2_000, 10)
  busy.merge(quiet)
  expect busy.percentile(990) == 10 and busy.percentile(991) == 2_000
}

fn up_to_two_digits(ms: Int) -> Int {
  if ms < 100 { ms } else { up_to_two_digits((ms + 9) / 10) * 10 }
}

test "merged percentiles match a sorted list of every response" (
  first: List<Milliseconds>,
  second: List<Milliseconds>,
  per_mille: PerMille,
) {
  var merged = Histogram {}, other = Histogram {}
  for ms in first { merged.add(ms, 1) }
  for ms in second { other.add(ms, 1) }
  merged.merge(other)

  all = (first + second).sorted()
  rank = (all.size * per_mille).ceil_div(1_000)
  expect merged.percentile(per_mille) == all.get(rank - 1).map(ms => up_to_two_digits(ms))
}

test "a time is round exactly when it has at most two significant digits" (ms: Milliseconds) {
  expect is_round(ms) == (up_to_two_digits(ms) == ms)
  expect is_round(up_to_two_digits(ms))
}
