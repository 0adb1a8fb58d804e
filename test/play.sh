#!/bin/sh
# Starts the built server, opens its first screen in Chromium, and saves a picture in tmp/frames.png.
# It fails on a 500, or if the page is blank, or logs or throws an error.
# It's skipped if Chromium doesn't start. To have it fail instead, as in CI, remove --skip-without-chromium.
cd "$(dirname "$0")/.." || exit

# Stet's script can fail while it deletes Chromium's profile, if that's still being written to. That
# says nothing about the page, so it's run again. Only a run with no failure at all passes.
for _ in $(seq 15); do
  report=$(node "$STET_ROOT/web/browser/screenshots.mjs" --skip-without-chromium "$PROGRAM" tmp/frames.png 2>&1)
  status=$?
  case $(echo "$report" | grep FAILED | head -n 1) in
    *"ENOTEMPTY: directory not empty, rmdir"*/browser-*) ;;
    *) break ;;
  esac
done
echo "$report"
exit $status
