#!/bin/sh
# Runs README.md's pass-or-fail script against the built server, which restarts during the test.
set -eu
script=$(sed -n '/^## Objectives/,/^## Aborting/p' "$(dirname "$0")/../README.md" |
  sed -n "/^\`\`\`sh/,/^\`\`\`\$/{ /^\`\`\`/d; s/127.0.0.1:8080/127.0.0.1:$PORT/g; p; }")

start_server() {
  ADMIN_NAME=root ADMIN_PASSWORD='a long password' "$PROGRAM" >/dev/null 2>&1 &
  server=$!
  curl -sf --retry 20 --retry-delay 1 --retry-all-errors "$URL/healthz" >/dev/null
}

post() { curl -s "$URL$2" -H "Authorization: Bearer $1" --json "${3:-null}"; }

# Polls and reports each of the 60 intervals, in which every response takes 40 ms.
generate() {
  interval=0
  for _ in $(seq 300); do
    post "$1" /poll >/dev/null || true
    reply=$(post "$1" /results '{"interval": '$interval', "rate": 100, "actions":
      {"browse": {"sent": 100, "response_times": [[40, 100]]}}}') || reply=failed
    case $reply in
      '' | *already_reported*) interval=$((interval + 1)) ;;
      *) sleep 0.5 ;;
    esac
    [ $interval -lt 60 ] || break
  done
}

# Checks the script's exit code for a test.
expect_exit() {
  code=0
  id=$2 ann=$root sh -c "$script" >/dev/null || code=$?
  [ $code = "$1" ] || { echo "the script exited with $code, and not $1" >&2; return 1; }
}

# Runs a test with that bound on its p95. The script has to wait for it, and exit with that code.
run_test() {
  target=$(post $root /targets '{"name": "shop", "origin": "https://shop-'$1'.example"}' | jq -r .id)
  post $root /targets/$target/approve >/dev/null
  defined=$(post $root /tests '{"name": "sale", "target": "'$target'", "plan": {
    "interval_seconds": 1, "lease_intervals": 30, "actions": [{"name": "browse", "path": "/"}],
    "stages": [{"type": "plateau", "rate": 100, "seconds": 60, "mix": {"browse": 1},
      "objectives": [{"metric": "p95", "at_most": '$1'}]}]}}')
  test_id=$(echo "$defined" | jq -r .id)
  key=$(post $(echo "$defined" | jq -r .enrollment_key) /generators '{"name": "west", "capacity": 100}' | jq -r .key)
  post $root /tests/$test_id/start >/dev/null
  generate $key &
  trap "kill $! 2>/dev/null || true" EXIT
  expect_exit $2 $test_id
  [ "$(curl -s $URL/tests/$test_id -H "Authorization: Bearer $root" | jq -r .phase)" = finished ]
}

trap 'kill $server 2>/dev/null || true' EXIT
start_server
root=$(curl -s $URL/login --json '{"name": "root", "password": "a long password"}' | jq -r .token)
run_test 300 0 &
passing=$!
run_test 30 1 &
failing=$!

sleep 9
kill $server
wait $server
sleep 3
start_server
wait $passing
wait $failing

expect_exit 2 no-such-test
kill $server
wait $server
expect_exit 2 any-test
