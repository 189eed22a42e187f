// Plans as an engineer sends them. Unlike the service's own types, these have no limits, so a test
// can send a plan that's unsound. A field that's none is left out of the JSON.
import json { Json }
import ./plan { Plan }

pub data ActionDraft { name: Text, method: Text? = none, path: Text, body: Text? = none }
pub data ObjectiveDraft { metric: Text, at_most: F64, action: Text? = none }
pub data AbortDraft { error_percent: Int? = none, intervals: Int? = none }

pub data StageDraft {
  kind: Text = "plateau",
  rate: Int? = none,
  from: Int? = none,
  to: Int? = none,
  seconds: Int,
  mix: Map<Text, Int> = only_browsing,
  objectives: List<ObjectiveDraft>? = none,
}

pub StageDraft is Json { kind as "type" }

pub data PlanDraft is Json {
  actions: List<ActionDraft> = [browse_action],
  stages: List<StageDraft>,
  interval_seconds: Int,
  lease_intervals: Int? = none,
  tolerance_percent: Int? = none,
  min_trusted_percent: Int? = none,
  abort: AbortDraft? = none,
}

const browse_action = ActionDraft { name: "browse", path: "/" }
const buy_action = ActionDraft { name: "buy", path: "/buy" }
pub const browse_and_buy: List<ActionDraft> = [browse_action, buy_action]

pub const only_browsing: Map<Text, Int> = Map.of_pairs([("browse", 1)])

pub fn mix_of(browse: Int, buy: Int) -> Map<Text, Int> {
  Map.of_pairs([("browse", browse), ("buy", buy)])
}

pub fn at_most(metric: Str, bound: Int, action: Str? = none) -> ObjectiveDraft {
  ObjectiveDraft { metric, at_most: F64(bound), action }
}

// A plan with one action, "browse". A poll's instructions last for four of its intervals.
pub fn plateau(rate: Int, seconds: Int, interval_seconds: Int = 5) -> PlanDraft {
  PlanDraft { stages: [StageDraft { rate, seconds }], interval_seconds }
}

pub fn PlanDraft.with_abort(self, error_percent: Int?, intervals: Int?) -> PlanDraft {
  PlanDraft { ..self, abort: AbortDraft { error_percent, intervals } }
}

// The plan as the service would read it.
pub fn PlanDraft.decoded(self) -> Plan { json.decode<Plan>(json.encode(self)) }
