#!/bin/sh
# Gives the exported style rules to a real browser, at many widths, and checks that it works out the
# same sizes, line heights and spacing as the page shows (trial.html), and that it draws articles by
# them (drawn.html).
set -eu

chrome=${CHROME_PATH:-$(command -v chromium || command -v google-chrome)}
work=$(mktemp -d)
trap 'rm -rf "$work"' EXIT

cases=$(stet run test/css_trial/cases.stet)
printf 'const cases = %s;\n' "$cases" > "$work/cases.js"
cp test/css_trial/*.html test/css_trial/*.js "$work"

for page in trial drawn; do
  # Chromium's sandbox can't start in most containers, and it only opens our own files.
  timeout 120 "$chrome" --headless --no-sandbox --disable-background-networking \
    --user-data-dir="$work/profile" --dump-dom "file://$work/$page.html" > "$work/report" 2> "$work/log" \
    || { cat "$work/log"; exit 1; }

  cat "$work/report"
  grep -q '^0 of [1-9][0-9]* lengths differ$' "$work/report"
done
