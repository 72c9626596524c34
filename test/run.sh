#!/bin/sh
# Tries the built program's command line.
set -eu

"$PROGRAM" --help | grep -q RACK

code=0
env -u JOBS_URL "$PROGRAM" rack 2> err || code=$?
[ "$code" = 2 ]
grep -q "JOBS_URL isn't set" err
