#!/bin/sh
# Starts Chromium for test/play.sh, with its profile in a new folder in place of the one it was given.
# Stet's script deletes that one as soon as Chromium's main process has ended. Chromium's helpers
# are then still writing to the profile, so the delete often fails with ENOTEMPTY.
# The new folder is in TMPDIR, which stet clears after the script.
for arg do
  shift
  case $arg in --user-data-dir=*) arg=--user-data-dir=$(mktemp -d) || exit ;; esac
  set -- "$@" "$arg"
done
exec "$REAL_CHROMIUM" "$@"
