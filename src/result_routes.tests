import tasks
import server/scenarios { wait }
import ./playing { start_run }
import ./sample_plans { plateau }
import ./sample_results { browsing, send_result }
import ./scenes { start_test, with_server }

with scenarios

test "a result is taken once, after its interval, for no more than the generator's share" {
  with_server(() => {
    (_, crew) = start_test(plateau(100, 60), [100, 100])
    _ = crew[0].post("/poll", "")
    wait(15s)
    expect send_result(crew[0], 0, rate: 50, sent: 250).text_at("error") == "too_early"
    wait(1s)
    expect send_result(crew[0], 0, rate: 51, sent: 250).text_at("error") == "not_assigned"
    expect send_result(crew[0], 0, rate: 50, sent: 250).status() == 204
    expect send_result(crew[0], 0, rate: 50, sent: 9).text_at("error") == "already_reported"
    expect send_result(crew[1], 0, rate: 50, sent: 250).status() == 204
  })
}

test "a result that doesn't fit the plan, or doesn't add up, is refused" {
  with_server(() => {
    (_, crew) = start_test(plateau(100, 60), [100])
    _ = crew[0].post("/poll", "")
    wait(16s)
    good = `{"interval":0,"rate":100,"actions":{"browse":{"sent":3,"errors":3,"response_times":[[7,1],[9,2]]}}}`
    for (original, replacement) in [
      (`"interval":0`, `"interval":12`),
      (`"interval":0`, `"interval":-1`),
      ("browse", "sell"),
      (`"sent":3`, `"sent":4`),
      (`"errors":3`, `"errors":4`),
      ("[7,1]", "[3600001,1]"),
      ("[7,1],[9,2]", "[7,-1],[9,4]"),
    ] {
      expect crew[0].post("/results", good.replace(original, replacement)).status() == 400
    }

    expect crew[0].post("/results", good).status() == 204
  })
}

test "when a result and its retries arrive together, only one is taken" {
  with_server(() => {
    (_, crew) = start_test(plateau(100, 60), [100])
    _ = crew[0].post("/poll", "")
    wait(16s)
    statuses = simulate(only: [], () => {
      tasks.map_index(3, _ => send_result(crew[0], 0, rate: 100, sent: 500).status())
    })

    expect statuses.sorted() == [204, 409, 409]
  })
}

test "a result may take 1 MiB, and one that's refused as larger can be sent again" {
  with_server(() => {
    var run = start_run(plateau(100, 3, interval_seconds: 1), [100])
    run.play_without_results(until: 1)
    (west, body) = (run.crew[0].client, json.encode(browsing(0, rate: 100, sent: 100)))
    refusal = west.post("/results", body.pad_end(1_048_577))
    expect refusal.status() == 413 and refusal.text_at("error") == "too_large"
    expect west.post("/results", body.pad_end(1_048_576)).status() == 204
  })
}
