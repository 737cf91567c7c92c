#!/bin/sh
# Starts $REAL_CHROME for test/play.sh, with a new profile in tmp/ in place of the one that it's given.
# The given one is deleted as soon as Chromium is killed, while its helper processes may still be
# writing there, which failed the script at random with ENOTEMPTY. This one stays until the next run.
project=$(cd "$(dirname "$0")/.." && pwd) || exit
profile="$project/tmp/play-profile"
rm -rf "$profile" && mkdir -p "$profile" || exit

for argument; do
  shift
  case $argument in --user-data-dir=*) argument="--user-data-dir=$profile" ;; esac
  set -- "$@" "$argument"
done
exec "$REAL_CHROME" "$@"
