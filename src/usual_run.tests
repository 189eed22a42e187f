// The usual run has two plateaus, of 100 and then 200 actions a second. Each has ten intervals of a
// second, and a mix of 9 `browse` to 1 `buy`. Every response takes 40 ms, and none is an error.
import json
import server/scenarios { Reply, TestClient }
import ./sample_results { Actions, Result, post_result, responses }
import ./scenes { Handle, start_test, wait_until }

// An objective, as JSON.
pub fn at_most(metric: Str, bound: Int, action: Str? = none) -> Text {
  wanted = json.object().put("metric", metric).put("at_most", bound)
  if action is some(name) { wanted.put("action", name).finish() } else { wanted.finish() }
}

// `first` and `second` are the stages' objectives.
pub fn usual_plan(first: [Text] = [], second: [Text] = []) -> Text {
  rest = `"type": "plateau", "seconds": 10, "mix": {"browse": 9, "buy": 1}`
  """
    \{"interval_seconds": 1,
     "actions": [\{"name": "browse", "path": "/"}, \{"name": "buy", "path": "/buy"}],
     "stages": [
       \{"rate": 100, "objectives": [{first.join(", ")}], {rest}},
       \{"rate": 200, "objectives": [{second.join(", ")}], {rest}}]}
    """
}

pub fn with_setting(plan: Str, name: Str, value: Str) -> Text {
  "\{\"{name}\": {value}, {plan.trim_prefix(`{`)}"
}

// That many actions, in the usual mix.
pub fn usual_mix(sent: Int, ms: Int = 40) -> Actions {
  Actions { browse: responses(sent - sent / 10, ms), buy: responses(sent / 10, ms) }
}

pub fn usual_result(interval: Int, ms: Int = 40) -> Result {
  rate = if interval < 10 { 100 } else { 200 }
  Result { interval, rate, actions: usual_mix(rate, ms) }
}

// A started test. `interval` is the one that the clock is in.
pub data Run { sale: Handle, crew: List<TestClient>, starts_at: Moment, interval: Int = -2 }

pub fn start_run(plan: Str, crew_size: Size = 1) -> Run {
  (sale, crew) = start_test(plan, List.filled(crew_size, 1_000))
  starts_at = sale.starts_at()
  Run { sale, crew, starts_at }
}

// Waits until that interval has begun, with the crew polling on the way.
pub fn Run.wait_for(edit self, interval: Int) {
  while @interval < interval {
    @interval += 1
    wait_until(@starts_at + 1s * @interval + 100ms)
    for client in @crew { expect client.post("/poll", "").status() == 200 }
  }
}

// Goes on into interval `until`, with the first generator reporting each interval during the next.
pub fn Run.play(edit self, until: Int, result_for: fn(Int) -> Result) {
  while @interval < until {
    @wait_for(@interval + 1)
    if @interval > 0 { expect @send(result_for(@interval - 1)).status() == 204 }
  }
}

pub fn Run.send(self, body: Result, generator: Size = 0) -> Reply {
  post_result(@crew[generator], body)
}
