#!/bin/sh
# Holds the exported style rules and the built page to what a real browser works out and draws. Each
# file in chromium/checks/ says what it compares, and runs in a browser of its own.
set -eu

chrome=${CHROME_PATH:-$(command -v chromium || command -v google-chrome)}
checks=$(basename -s .js test/chromium/checks/*.js)
work=$(mktemp -d)

# The built page doesn't run from a file. The server picks a free port, and prints it.
timeout 600 python3 -u -m http.server 0 --bind 127.0.0.1 --directory "$work" > "$work/server.log" 2>&1 &
server=$!
trap 'rm -rf "$work"; kill "$server"' EXIT

cp -R "$SITE"/. test/chromium "$work"
cases=$(stet run test/chromium/cases.stet)
printf 'export const cases = %s;\n' "$cases" > "$work/chromium/cases.js"

for _ in $(seq 100); do
  port=$(sed -n 's/^Serving HTTP on .* port \([0-9]*\) .*/\1/p' "$work/server.log")
  [ -z "$port" ] || break
  sleep 0.1
done
[ -n "$port" ] || { cat "$work/server.log"; exit 1; }

browsers=
for check in $checks; do
  # Chromium's sandbox can't start in most containers, and it only opens our own files.
  timeout 300 "$chrome" --headless --no-sandbox --disable-background-networking \
    --user-data-dir="$work/$check.profile" --virtual-time-budget=600000 \
    --dump-dom "http://127.0.0.1:$port/chromium/?$check" \
    > "$work/$check.report" 2> "$work/$check.log" &
  browsers="$browsers $!"
done

status=0
for browser in $browsers; do wait "$browser" || status=1; done
[ "$status" = 0 ] || cat "$work"/*.log

for check in $checks; do
  cat "$work/$check.report"
  grep -q "^$check: 0 of [1-9][0-9]* comparisons failed$" "$work/$check.report" || status=1
done

exit "$status"
