#!/bin/sh
# Starts the built server, opens its first screen in Chromium, and saves a picture in tmp/frames.png.
# It fails on a 500, or if the page is blank, or logs or throws an error.
# It's skipped if Chromium doesn't start. To have it fail instead, as in CI, remove --skip-without-chromium.
cd "$(dirname "$0")/.." || exit

# Beside the other scripts, removing Chromium's profile sometimes fails with ENOTEMPTY. So this
# locks its own file until it ends, and built_server.py has the others take turns with it.
exec 9<test/play.sh
python3 -c 'import fcntl; fcntl.flock(9, fcntl.LOCK_EX)' || exit
exec node "$STET_ROOT/web/browser/screenshots.mjs" --skip-without-chromium "$PROGRAM" tmp/frames.png
