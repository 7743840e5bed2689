#!/bin/sh
# Runs the built program, $PROGRAM, on the example schedule. It starts in an empty folder.
set -eu

cp "$(dirname "$0")/../examples/spar-cap.plies" blade.plies

"$PROGRAM" show blade.plies > out
grep -Eq '^ *0 +6000 +10 ' out
"$PROGRAM" check blade.plies
