#!/bin/sh
# Runs README.md's pass-or-fail script against a fake service and clock, with each kind of outage
# beginning at each of its requests.
set -eu
command -v jq >/dev/null || { echo "it needs jq" >"$SKIP_FILE"; exit 0; }
script=$(sed -n '/^## Objectives/,/^## Aborting/p' "$(dirname "$0")/../README.md" |
  sed -n '/^```sh/,/^```$/{ /^```/d; p; }')

# The script calls these three in subshells, so they keep their state in a file.
save() { echo "$now $requests $back_at" >fake; }
date() { read -r now requests back_at <fake; echo "$now"; }

sleep() {
  read -r now requests back_at <fake
  now=$((now + $1))
  save
  [ $now -lt 1000 ] || exit 99
}

curl() {
  read -r now requests back_at <fake
  requests=$((requests + 1))
  if [ $requests = "$first" ]; then back_at=$((now + length)); fi
  is_down=$((now < back_at))
  if [ $is_down = 1 ] && [ "$outage" = hang ]; then
    case " $* " in *' -m 10 '*) now=$((now + 10)) ;; *) now=1000 ;; esac
  fi
  save

  status=200
  describe "$*"
  case $is_down-$outage in
    1-refusal) return 7 ;;
    1-hang) return 28 ;;
    1-cut) printf '{"phase":'; return 18 ;;
    1-503) status=503 body='{"error":"unavailable"}' ;;
  esac

  case $status-$1 in 200-*) ;; *-*f*) return 22 ;; esac
  printf %s "$body"
  case $* in *'%{http_code}'*) printf %s $status ;; esac
}

# A test that runs ends at 7 s. Its last result comes at 13 s, or 3 s after an outage, and until then
# it's inconclusive.
describe() {
  phase=finished marks= outcome=$ending
  if [ $now -lt 13 ] || [ $now -lt $((back_at + 3)) ]; then
    marks='"missing_result"' outcome=inconclusive
  fi
  if [ $now -lt 7 ]; then phase=running outcome=pending; fi

  case $ending-$1 in
    unknown-*) status=404 body='{"error":"not_found"}' ;;
    waiting-*/report* | stopped-*/report*) status=409 body='{"error":"not_started"}' ;;
    waiting-* | stopped-*) body='{"phase":"'$ending'"}' ;;
    *) body='{"phase":"'$phase'","starts_at":"","outcome":"'$outcome'","stages":[],
         "periods":[{"marks":['$marks']}]}' ;;
  esac
}

# The outage begins at the request numbered `first`, and lasts for `length` seconds.
expect_exit() {
  wanted=$1 ending=$2 outage=$3 first=$4 length=$5 id=sale ann=token
  echo 0 0 0 >fake
  code=0
  (eval "$script") >/dev/null || code=$?
  if [ $code != "$wanted" ]; then
    echo "exited with $code, and not $wanted: $ending, $outage for $length s from request $first" >&2
    exit 1
  fi
}

for request in 1 2 3 4 5 6; do
  for kind in refusal hang cut 503; do
    expect_exit 0 passed $kind $request 3
    expect_exit 0 passed $kind $request 60
    expect_exit 2 passed $kind $request 9999
  done

  expect_exit 1 failed refusal $request 60
done

expect_exit 1 inconclusive refusal 1 0
expect_exit 1 stopped refusal 1 0
expect_exit 2 waiting refusal 1 0
expect_exit 2 unknown refusal 1 0
