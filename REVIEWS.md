# Reviews

## 2027-01-08, after `join` was added (7abff12)

**No bug found.** Some results that keep to the written rules could still hurt, and are listed
below for the owner.

### What was tried
- About 450,000 `set`s and 75,000 `join`s, in runs of edits on generated schedules with locks,
  skins, requirements and limits on short plies. None panicked or hung, and repeating a `set` changed
  nothing. The joins and half of the `set`s were checked against a separate model of the counts,
  spacing, locks and notes. The rest were checked for false refusals, and against the same edit with
  the skins renamed, or with `shortest 1 mm` for no limit.
- 1,200 times on the example, lowering a count, putting it back and joining the pieces. No join was
  refused.
- 20,000 files with odd characters or cut short, CR LF with a byte-order mark, no last newline, odd
  note values, and identifiers that look like options.
- Saving through a link, two joins at once, a change while the question is open, a full output
  device, a schedule on standard input, and output appended to the schedule itself. Nothing was lost.
- Schedules of up to 5,000 plies, and `--count 5000`. The slowest `set` took 4 s.

### For the owner to decide
Each case starts from examples/spar-cap.plies, unless it gives its own plies. "Set A..B to N" is
`plies set FILE --from A --to B --count N`. Every change was listed before approval.

1. **Should an earlier edit's taper outrank the pattern?** Set 0..6000 to 12, and then 6000..12000
   to 11. The second edit extends two UD plies whose tapers reach 150 and 300 mm into its stretch,
   and passes over P09 (BX/-45), which ends at 6000. So those 6 m have 6 plies at 0, 2 at 45 and
   1 at -45, and nothing says that the pattern was skipped. The pattern gives 5, 2 and 2, and so do
   the same edits in the other order, or `--from 5999`. You accepted that the plies that are there
   come before the pattern, but here they're only there because of the stagger. About 1 in 100 runs
   of four raises ended up with a stack that isn't the start of the pattern. README.md said that a
   blade that's only built up keeps to the pattern, which is tested only with a spacing of 0.
2. **May raising a count take fabric away outside the stretch?** Add `shortest 500 mm`. Set
   1000..5000 to 8 and back to 10, and then 1000..5510 to 11. The spliced P12 is cut back and its
   offcut is dropped, so 5960..6000 goes from 10 plies to 9.
3. **May a new ply go between two pieces of one ply?** Set 1000..5000 to 8, and then to 11. The new
   P13 goes between P09 and its piece P12, so `join P09 P12` is refused and the splice stays.
4. **Should `join` take two plies that are stacked, and not spliced?** Without the `needs` lines,
   `join P02 P03` removes a whole 27 m layer of 28 kg. That's as the ticket says, but a mistyped
   identifier with `--yes` would do it.
5. **Should a join be refused for a fault that it didn't cause?** This is the first question in
   NOTES.md. Take UD plies A 0..3000, B 3000..9000, C 0..5000 and D 5000..8000, with a spacing of
   100. `join A B` is refused for the ends of C and D, and `join C D` for those of A and B.
6. **Do you want a warning when a new ply goes above or inside a skin that the rule doesn't find?**
   With a locked top ply of the pattern's fabric that stops 10 mm short of the tip, new plies went
   on top of it. And with a second locked, whole skin above P10 and no `needs` lines, setting
   0..30000 to 3 and then 1000..5000 to 5 puts both new plies between the two plies of the cover.
7. **Should a file that's cut short be noticed?** Without the `needs` lines, and cut off after
   `ply P06  UD/0     0..1800`, the example passes `check`, since its notes went with the rest.

The other named gaps behave as described, and you've accepted them: a second hard link keeps the old
text, a crowded stretch is refused, and a deep cut can leave only 150 mm at the count.
