// Results as a generator sends them. A field that's none is left out of the JSON.
import json { Json }
import server/scenarios { Reply, TestClient }

pub data ActionResult { sent: Int, errors: Int? = none, response_times: List<(Int, Int)> }
pub data Actions { browse: ActionResult, buy: ActionResult? = none }
pub data Result is Json { interval: Int, rate: Int, actions: Actions }

// An action that was sent that many times, and took `ms` each time.
pub fn responses(sent: Int, ms: Int, errors: Int? = none) -> ActionResult {
  ActionResult { sent, errors, response_times: [(ms, sent)] }
}

// The result of a generator that only browsed.
pub fn browsing(interval: Int, rate: Int, sent: Int, ms: Int = 10, errors: Int? = none) -> Result {
  Result { interval, rate, actions: Actions { browse: responses(sent, ms, errors) } }
}

pub fn post_result(generator: TestClient, body: Result) -> Reply {
  generator.post("/results", json.encode(body))
}

// Reports that the generator browsed `sent` times, and that each response took `ms`.
pub fn send_result(
  generator: TestClient,
  interval: Int,
  rate: Int,
  sent: Int,
  ms: Int = 10,
  errors: Int? = none,
) -> Reply {
  post_result(generator, browsing(interval, rate, sent, ms, errors))
}
