#!/bin/sh
# Runs README.md's first example against the built server, and expects the output that it shows.
set -eu
for tool in curl jq; do
  command -v $tool >/dev/null || { echo "it needs $tool" >"$SKIP_FILE"; exit 0; }
done

# Prints the example's code blocks of that kind.
blocks() {
  sed -n '/^## Run a first test/,/^## Routes/p' "$(dirname "$0")/../README.md" |
    sed -n '/^```'"$1"'$/,/^```$/{ /^```/d; p; }'
}

ADMIN_NAME=root ADMIN_PASSWORD='a long password' "$PROGRAM" >server.log 2>&1 &
trap "kill $!" EXIT
curl -sf --retry 20 --retry-delay 1 --retry-all-errors "$URL/healthz" >/dev/null

blocks text >shown
[ -s shown ] || { echo "README.md has no example" >&2; exit 1; }
sh -ec "$(blocks sh | sed "s/127.0.0.1:8080/127.0.0.1:$PORT/g")" >printed
diff shown printed
