// The usual run has two plateaus, of 100 and then 200 actions a second. Each has ten intervals of a
// second, and a mix of 9 `browse` to 1 `buy`. Every response takes 40 ms, and none is an error.
import server/scenarios { Reply, TestClient }
import ./sample_plans { ObjectiveDraft, PlanDraft, StageDraft, browse_and_buy, mix_of }
import ./sample_results { Actions, Result, post_result, responses }
import ./scenes { Handle, start_test, wait_until }

pub fn usual_stage(rate: Int, objectives: [ObjectiveDraft] = []) -> StageDraft {
  StageDraft { rate, seconds: 10, mix: mix_of(browse: 9, buy: 1), objectives: copy objectives }
}

// `first` and `second` are the stages' objectives.
pub fn usual_plan(first: [ObjectiveDraft] = [], second: [ObjectiveDraft] = []) -> PlanDraft {
  stages = [usual_stage(100, first), usual_stage(200, second)]
  PlanDraft { actions: browse_and_buy, stages, interval_seconds: 1 }
}

// That many actions, in the usual mix.
pub fn usual_mix(sent: Int, ms: Int = 40) -> Actions {
  Actions { browse: responses(sent - sent / 10, ms), buy: responses(sent / 10, ms) }
}

pub fn usual_result(interval: Int, ms: Int = 40) -> Result {
  rate = if interval < 10 { 100 } else { 200 }
  Result { interval, rate, actions: usual_mix(rate, ms) }
}

// A started test. `interval` is the one that the clock is in.
pub data Run { sale: Handle, crew: List<TestClient>, starts_at: Moment, interval: Int = -2 }

pub fn start_run(plan: PlanDraft, crew_size: Size = 1) -> Run {
  (sale, crew) = start_test(plan, List.filled(crew_size, 1_000))
  starts_at = sale.starts_at()
  Run { sale, crew, starts_at }
}

// Waits until that interval has begun, with the crew polling on the way.
pub fn Run.wait_for(edit self, interval: Int) {
  while @interval < interval {
    @interval += 1
    wait_until(@starts_at + 1s * @interval + 100ms)
    for client in @crew { expect client.post("/poll", "").status() == 200 }
  }
}

// Goes on into interval `until`, with the first generator reporting each interval during the next.
pub fn Run.play(edit self, until: Int, result_for: fn(Int) -> Result) {
  while @interval < until {
    @wait_for(@interval + 1)
    if @interval > 0 { expect @send(result_for(@interval - 1)).status() == 204 }
  }
}

pub fn Run.send(self, body: Result, generator: Size = 0) -> Reply {
  post_result(@crew[generator], body)
}
