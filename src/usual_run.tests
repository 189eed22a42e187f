// The usual run has two plateaus, of 100 and then 200 actions a second. Each has ten intervals of a
// second, and a mix of 9 `browse` to 1 `buy`. Every response takes 40 ms, and none is an error.
import ./sample_plans { ObjectiveDraft, PlanDraft, StageDraft, browse_and_buy, mix_of }
import ./sample_results { Actions, Result, responses }

fn usual_stage(rate: Int, objectives: [ObjectiveDraft]) -> StageDraft {
  StageDraft { rate, seconds: 10, mix: mix_of(browse: 9, buy: 1), objectives: copy objectives }
}

// `first` and `second` are the stages' objectives.
pub fn usual_plan(first: [ObjectiveDraft] = [], second: [ObjectiveDraft] = []) -> PlanDraft {
  stages = [usual_stage(100, first), usual_stage(200, second)]
  PlanDraft { actions: browse_and_buy, stages, interval_seconds: 1 }
}

// That many actions, in the usual mix.
pub fn usual_mix(sent: Int, ms: Int = 40) -> Actions {
  Actions { browse: responses(sent - sent / 10, ms), buy: responses(sent / 10, ms) }
}

pub fn usual_result(interval: Int, ms: Int = 40) -> Result {
  rate = if interval < 10 { 100 } else { 200 }
  Result { interval, rate, actions: usual_mix(rate, ms) }
}
