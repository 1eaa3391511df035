#!/bin/sh
# Gives the exported style rules to a real browser, at many widths, and checks that it works out the
# same sizes, line heights and spacing as the page shows (trial.html), that it draws articles by
# them (drawn.html), and that the built page's preview draws the same lines (preview.html).
# It also checks that the page marks just the headings that it draws too large (fit.html), and that a
# pasted page has the words that the browser draws (paste.html).
set -eu

chrome=${CHROME_PATH:-$(command -v chromium || command -v google-chrome)}
pages="trial drawn preview fit paste"
work=$(mktemp -d)

# The built page doesn't run from a file. The server picks a free port, and prints it.
timeout 600 python3 -u -m http.server 0 --bind 127.0.0.1 --directory "$work" > "$work/server.log" 2>&1 &
server=$!
trap 'rm -rf "$work"; kill "$server"' EXIT

cases=$(stet run test/css_trial/cases.stet)
printf 'const cases = %s;\n' "$cases" > "$work/cases.js"
cp -R "$SITE"/. test/css_trial/*.html test/css_trial/*.js "$work"

for _ in $(seq 100); do
  port=$(sed -n 's/^Serving HTTP on .* port \([0-9]*\) .*/\1/p' "$work/server.log")
  [ -z "$port" ] || break
  sleep 0.1
done
[ -n "$port" ] || { cat "$work/server.log"; exit 1; }

browsers=
for page in $pages; do
  # Chromium's sandbox can't start in most containers, and it only opens our own files.
  timeout 300 "$chrome" --headless --no-sandbox --disable-background-networking \
    --user-data-dir="$work/$page.profile" --virtual-time-budget=600000 \
    --dump-dom "http://127.0.0.1:$port/$page.html" > "$work/$page.report" 2> "$work/$page.log" &
  browsers="$browsers $!"
done

status=0
for browser in $browsers; do wait "$browser" || status=1; done
[ "$status" = 0 ] || cat "$work"/*.log

for page in $pages; do
  cat "$work/$page.report"
  grep -q '^0 of [1-9][0-9]* lengths differ$' "$work/$page.report" || status=1
done

exit "$status"
