#!/bin/sh
# Edits a schedule that's larger than any real blade's, joins two of its plies, and asks for the
# largest count.
set -eu

# A blade of 200 m with this many plies, tapering toward the tip, and a note every 500 mm.
write_blade() {
  awk -v plies="$1" 'BEGIN {
    print "length 200000 mm\nwidth 900 mm\nspacing 10 mm"
    print "fabric UD 0.88 mm 1750 g/m2\nfabric BX 0.56 mm 1100 g/m2"
    print "pattern UD/0 UD/0 BX/45 BX/-45"
    split("UD/0 UD/0 BX/45 BX/-45", kinds, " ")
    for (i = 0; i < plies; i++) {
      lock = i % 50 == 7 ? " locked" : ""
      print "ply P" i, kinds[i % 4 + 1], "0.." 199000 - i * int(190000 / plies) lock
    }
    for (at = 0; at < 100000; at += 5000) print "needs 20 at 0 deg over " at ".." at + 5000
    for (at = 0; at < 200000; at += 500) print "note thickness at " at " = ? mm"
  }' > blade.plies
}

# Sets a count, and checks that the schedule is sound and has that count somewhere in the stretch.
set_count() {
  timeout 60 "$PROGRAM" set blade.plies --from "$1" --to "$2" --count "$3" --yes > changes
  "$PROGRAM" check blade.plies
  "$PROGRAM" show blade.plies > counts
  awk -v from="$1" -v to="$2" -v count="$3" '
    $1 < to && $2 > from && $3 == count { found = 1 }
    END { exit !found }' counts
}

write_blade 1000
set_count 40000 90000 900
set_count 20000 150000 300

# The first and last of 5,000 plies are joined, across all the others.
write_blade 4998
{
  echo "ply root UD/0 0..100"
  cat blade.plies
  echo "ply tip UD/0 199500..200000"
} > pieces.plies
timeout 60 "$PROGRAM" join pieces.plies tip root --yes > changes
grep -qx "ply root UD/0 0..200000" pieces.plies
"$PROGRAM" check pieces.plies

# Skins of the pattern's fabric stay outermost, even at the largest count.
write_blade 100
{
  echo "ply inner BX/45 0..200000 locked"
  cat blade.plies
  echo "ply cover BX/-45 0..200000 locked"
} > skinned.plies
mv skinned.plies blade.plies
set_count 60000 70000 5000
[ "$(awk '$1 == "ply" { print $2 }' blade.plies | sed -n '1p;$p' | tr '\n' ' ')" = "inner cover " ]

write_blade 100
set_count 60000 70000 5000

# Every new ply is lengthened, and lowering the count again leaves an offcut at each of its ends.
write_blade 100
sed -i.old 's/^spacing 10 mm/spacing 1 mm/' blade.plies
echo "shortest 10000 mm" >> blade.plies
set_count 60000 69000 5000
echo "needs 500 at 0 deg over 69000..69400" >> blade.plies
set_count 60000 69000 70
grep -qx "Offcuts dropped" changes

# Many locked plies end inside this stretch, and a long pattern can be matched in many ways.
awk 'BEGIN {
  print "length 100000 mm\nwidth 600 mm\nspacing 50 mm"
  print "fabric UD 0.88 mm 1750 g/m2\nfabric BX 0.56 mm 1100 g/m2"
  for (i = 0; i < 48; i++) pattern = pattern "UD/0 "
  print "pattern " pattern "BX/45 BX/-45"
  split(pattern "BX/45 BX/-45", kinds, " ")
  for (i = 0; i < 200; i++) {
    lock = i % 10 == 3 ? " locked" : ""
    print "ply P" i, kinds[i % 50 + 1], 500 + 50 * i ".." 99000 - 300 * i lock
  }
}' > blade.plies
set_count 30000 90000 300

# A thousand plies taper both ways, and filling the root side inserts one for each that's locked.
awk 'BEGIN {
  print "length 200000 mm\nwidth 600 mm\nspacing 5 mm\nfabric UD 0.88 mm 1750 g/m2\npattern UD/0"
  for (i = 0; i < 1000; i++) {
    print "ply P" i, "UD/0", 10000 + 50 * i ".." 190000 - 50 * i (i % 10 == 3 ? " locked" : "")
  }
}' > blade.plies
set_count 10000 100000 1000
[ "$(grep -c '^  insert' changes)" = 100 ]
