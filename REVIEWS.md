# Reviews

## 2027-01-08, after `join` was added (7abff12)

**No bug found.** Some results that keep to the written rules could still hurt, and are listed
below for the owner.

### What was tried
- About 450,000 `set`s and 75,000 `join`s, in runs of edits on generated schedules with locks,
  skins, requirements and limits on short plies. None panicked or hung, and repeating a `set` changed
  nothing. The joins and half of the `set`s were checked against a separate model of the counts,
  spacing, locks and notes. The rest were checked for false refusals, and against the same edit with
  the skins renamed, or with `shortest 1 mm` for no limit.
- 1,200 times on the example, lowering a count, putting it back and joining the pieces. No join was
  refused.
- 20,000 files with odd characters or cut short, CR LF with a byte-order mark, no last newline, odd
  note values, and identifiers that look like options.
- Saving through a link, two joins at once, a change while the question is open, a full output
  device, a schedule on standard input, and output appended to the schedule itself. Nothing was lost.
- Schedules of up to 5,000 plies, and `--count 5000`. The slowest `set` took 4 s.

### For the owner to decide
Each case starts from examples/spar-cap.plies, unless it gives its own plies. "Set A..B to N" is
`plies set FILE --from A --to B --count N`. Every change was listed before approval.

1. **Should an earlier edit's taper outrank the pattern?** Set 0..6000 to 12, and then 6000..12000
   to 11. The second edit extends two UD plies whose tapers reach 150 and 300 mm into its stretch,
   and passes over P09 (BX/-45), which ends at 6000. So those 6 m have 6 plies at 0, 2 at 45 and
   1 at -45, and nothing says that the pattern was skipped. The pattern gives 5, 2 and 2, and so do
   the same edits in the other order, or `--from 5999`. You accepted that the plies that are there
   come before the pattern, but here they're only there because of the stagger. About 1 in 100 runs
   of four raises ended up with a stack that isn't the start of the pattern. README.md said that a
   blade that's only built up keeps to the pattern, which is tested only with a spacing of 0.
2. **May raising a count take fabric away outside the stretch?** Add `shortest 500 mm`. Set
   1000..5000 to 8 and back to 10, and then 1000..5510 to 11. The spliced P12 is cut back and its
   offcut is dropped, so 5960..6000 goes from 10 plies to 9.
3. **May a new ply go between two pieces of one ply?** Set 1000..5000 to 8, and then to 11. The new
   P13 goes between P09 and its piece P12, so `join P09 P12` is refused and the splice stays.
4. **Should `join` take two plies that are stacked, and not spliced?** Without the `needs` lines,
   `join P02 P03` removes a whole 27 m layer of 28 kg. That's as the ticket says, but a mistyped
   identifier with `--yes` would do it.
5. **Should a join be refused for a fault that it didn't cause?** This is the first question in
   NOTES.md. Take UD plies A 0..3000, B 3000..9000, C 0..5000 and D 5000..8000, with a spacing of
   100. `join A B` is refused for the ends of C and D, and `join C D` for those of A and B.
6. **Do you want a warning when a new ply goes above or inside a skin that the rule doesn't find?**
   With a locked top ply of the pattern's fabric that stops 10 mm short of the tip, new plies went
   on top of it. And with a second locked, whole skin above P10 and no `needs` lines, setting
   0..30000 to 3 and then 1000..5000 to 5 puts both new plies between the two plies of the cover.
7. **Should a file that's cut short be noticed?** Without the `needs` lines, and cut off after
   `ply P06  UD/0     0..1800`, the example passes `check`, since its notes went with the rest.

The other named gaps behave as described, and you've accepted them: a second hard link keeps the old
text, a crowded stretch is refused, and a deep cut can leave only 150 mm at the count.

## 2027-01-08, a second review (44978fd)

**Two bugs found,** which may be one. Both come from raising the count where plies *start* inside
the stretch, and a locked ply does too, as in the build-up near the root. Both schedules pass
`check`, and begin with:

    length 30000 mm
    width 500 mm
    spacing 100 mm
    fabric UD 1 mm 1000 g/m2
    pattern UD/0

### Bug 1: raising a count removes an existing ply, and inserts a new one over the same length

    ply P1 UD/0 1000..29000
    ply P2 UD/0 2000..27000 locked
    ply P3 UD/0 4000..26000 locked
    ply P4 UD/0 5000..20000

**Input:** `plies set FILE --from 1000 --to 20000 --count 4 --yes`

**Right answer:** extend P4 toward the root, and insert two short plies that hand over to P2 and P3.
No position has too many plies, and all of P4's length already has 4. SPEC.md says that existing
plies keep their identifiers and order. NOTES.md says that "a ply that ends inside the stretch is
extended across it before any ply is inserted". There's room: with P4 at 700..20000 and new plies
at 800..4100 and 900..2100, `check` passes and the same `set` has nothing to change.

**What it did:** it saved this, and exited with 0. P4's identifier is gone, and its 15 m layer,
which lay on top of both locked plies, is now beneath them as P6.

    insert  P5  UD/0  700..2100    above P1
    insert  P6  UD/0  800..20000   above P5
    insert  P7  UD/0  900..4100    above P6
    remove  P4  UD/0  5000..20000

With `--to 13000`, it cuts 8 m off P4 and splices it to P6, and `join P4 P6` is refused. The mirror
image of the schedule and the stretch gets the right answer. One locked patch is enough, too: with
unlocked UD/0 plies at 3000..29000, 7000..27000, 15000..26000 and 16000..19000, and a locked patch
of another fabric on top at 6500..7500, setting 500..20500 to 5 removes the fourth.

### Bug 2: raising a count splices an existing ply that it should extend

    ply P1 UD/0 1000..29000
    ply P2 UD/0 4000..26000 locked
    ply P3 UD/0 5000..25000

**Input:** `plies set FILE --from 1000 --to 15000 --count 3 --yes`

**Right answer:** extend P3 to 800..25000, and insert one ply at 900..4100, by the same rule in
NOTES.md. README.md also says that "adding plies to a tapering blade mustn't splice any". This blade
is symmetric, and setting 15000..29000 to 3 does give the mirror image of that.

**What it did:** it stopped P3 inside the stretch, and spliced a second new ply to it. `join` refuses
to join P3 to either of them.

    insert  P4  UD/0  800..4200    above P1
    insert  P5  UD/0  900..4100    above P4
    extend  P3  UD/0  3900..25000  was 5000..25000

With 200 plies that taper both ways, and every tenth locked, filling the root side inserts 191
plies, and filling the tip side 20.

NOTES.md does say that the parts between locked ends "are laid from the root outward". I don't read
that as allowing either result, since it gives no leave to cut or splice a ply that the count needs.

**How often:** of 2,661 raises on symmetric blades of 3 to 10 plies, with one or two locked starts in
the stretch, 352 cut or removed a ply and 1,631 more left one spliced. None of their mirror images
did, nor any of 2,339 with no locked end in the stretch.

### What else was tried
- 586,000 `set`s on small blades with many ties, limits up to the blade's length, and in half of
  them bunched ends, short plies or shortfalls allowed in the stretch. None panicked or hung, and no
  repeat changed a ply.
- 69,000 `set`s on blades of up to 250 plies that taper both ways, with locks, long patterns and a
  requirement at each station, with the same result. 1,000 plies with 100 locks and a pattern of 40
  took 3 s.
- Odd file names, `..` after a linked folder, file modes and extended attributes, and a file that's
  removed, renamed or replaced by a folder while the question is open. Nothing was lost.
- Tabs, indents, comments with no space before them, stray CRs, and odd or very large identifiers.
- Not tried: saving a read-only file as an ordinary user.

### For the owner to decide
These use the five lines above, and P1 UD/0 0..29000.

1. **Should a small raise be refused because a locked end is near the stretch's edge?** With
   `shortest 1000 mm` and P2 UD/0 0..10000 locked, setting 5000..10200 to 3 is refused for
   lengthening. The ply that takes over from P2 has to grow equally at both ends, though there's
   room for it toward the tip. `--to 11000` works.
2. **May filling a thin place remove the only ply in a direction?** Use the example's BX fabric and
   pattern, with P2 UD/0 0..10000 and P3 BX/45 12000..14000. No position has more than 2 plies, but
   setting 6000..15000 to 2 extends P2 and removes P3. It's listed, and no `needs` line asks for it.
