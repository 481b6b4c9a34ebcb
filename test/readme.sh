#!/bin/sh
# Runs the example in README.md, as it's shown there, against the built server.
set -eu

if ! curl --help all 2>/dev/null | grep -q -e '--json'; then
  echo "the example needs curl 7.82 or later" > "$SKIP_FILE"
  exit 0
fi

mkfifo ready
COORDINATOR_NAME=grace COORDINATOR_PASSWORD='a long password' "$PROGRAM" > ready &
server=$!
trap 'kill $server; wait $server' EXIT
exec 3< ready
read -r _ <&3  # The server prints a line once it's listening.

sed -n '/^```sh$/,/^```$/p' "$(dirname "$0")/../README.md" | grep -v '^```' > example.sh
sh -e example.sh > printed
cat printed
grep -qx 'Take only capped combs.' printed
grep -qx on_the_way printed
test "$(tail -n 1 printed)" = answered
