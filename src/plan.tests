const sample: Str = `
  {
    "actions": [{"name": "browse", "path": "/"}, {"name": "buy", "method": "POST", "path": "/buy"}],
    "stages": [
      {"type": "ramp", "from": 0, "to": 80, "seconds": 20, "mix": {"browse": 1}},
      {"type": "plateau", "rate": 80, "seconds": 10, "mix": {"buy": 1, "browse": 3}},
      {"type": "ramp", "from": 80, "to": 0, "seconds": 15, "mix": {"browse": 1}}
    ]
  }
  `

test "ramps and plateaus give each interval a rate" {
  plan = json.decode<Plan>(sample)
  expect plan.flaw() is none
  expect List.filled_by(plan.interval_count(), at => Int(plan.load_at(at).rate))
    == [10, 30, 50, 70, 80, 80, 67, 40, 13]
}

test "a rate is divided among the actions by its stage's mix" {
  plan = json.decode<Plan>(sample)
  expect plan.action_counts(3, generator: 0, rate: 40) == [200, 0]
  expect plan.action_counts(4, generator: 0, rate: 40) == [150, 50]
}

fn flaw_with(original: Str, replacement: Str) -> Flaw? {
  json.decode<Plan>(sample.replace(original, replacement)).flaw()
}

test flaw_with {
  `"name": "buy"`, `"name": "browse"` => :repeated_action
  `"buy": 1`, `"sell": 1`             => :unknown_action
  `"seconds": 10`, `"seconds": 11`    => :partial_interval
  `"seconds": 10`, `"seconds": 17965` => none
  `"seconds": 10`, `"seconds": 17970` => :too_long
}

test stays_on_origin {
  "/"                                => true
  "/cart?item=1"                     => true
  ""                                 => false
  ".live.example/"                   => false
  "@live.example/"                   => false
  "//live.example/"                  => false
  `/\live.example/`                  => false
  "/\t/live.example/"                => false
  "/ HTTP/1.1\r\nHost: live.example" => false
  "https://live.example/"            => false
}
