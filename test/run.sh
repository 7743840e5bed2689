#!/bin/sh
# Runs the built program, $PROGRAM, on the example schedule. It starts in an empty folder.
set -eu

cp "$(dirname "$0")/../examples/spar-cap.plies" blade.plies

"$PROGRAM" show blade.plies > out
grep -Eq '^ *0 +6000 +10 ' out
"$PROGRAM" check blade.plies

"$PROGRAM" set blade.plies --from 8000 --to 14000 --count 12 --dry-run > listed
cmp blade.plies "$(dirname "$0")/../examples/spar-cap.plies"

echo y | "$PROGRAM" set blade.plies --from 8000 --to 14000 --count 12 > out
cmp listed out
grep -qx 'ply P07  UD/0     0..14600      # covers the web joint' blade.plies
grep -qx 'ply P13  UD/0     8000..14000' blade.plies
grep -qx 'note thickness at 12000 = 8.120 mm' blade.plies
"$PROGRAM" check blade.plies

# A refused edit exits with 1, and leaves the file as it was.
cp blade.plies saved.plies
code=0
"$PROGRAM" set blade.plies --from 3000 --to 9000 --count 7 --yes || code=$?
[ "$code" = 1 ]
cmp blade.plies saved.plies
