# plies

Changes the number of fabric layers (plies) over one stretch of a turbine blade, by editing its
layup schedule in place. It inserts or cuts plies by your stacking pattern, extends nearby ends so
that they don't bunch, and refreshes your thickness and weight notes. It lists each change, and
saves only if you approve. It can also join two pieces back into one ply.

Build it with `stet release -o out/plies`, and try it on a copy of the example:

    $ cp examples/spar-cap.plies /tmp/blade.plies
    $ out/plies set /tmp/blade.plies --from 13000 --to 17000 --count 6
    Plies
      shorten  P06  UD/0  0..13150      was 0..18000
      split    P11  UD/0  17000..18000  from P06
      shorten  P07  UD/0  0..13000      was 0..14100
    Ply count
      13000..13150  8 -> 7
      13150..14100  8 -> 6
      14100..17000  7 -> 6
    Notes
      weight  155.115 -> 149.918 kg
    Weight: 155.115 -> 149.918 kg
    Save these changes? [y/N]

| Command | What it does |
|-|-|
| `plies set FILE --from MM --to MM --count N` | Gives the stretch N plies in all, from 0 to 5,000. `--yes` saves without asking, and `--dry-run` only lists the changes. |
| `plies join FILE ID ID` | Joins two plies into one, with the same `--yes` and `--dry-run`. |
| `plies show FILE` | Prints the counts and the thickness along the blade, and its weight. |
| `plies check FILE` | Lists missing plies, bunched ends, short plies and notes that are out of date. |

It exits with 1 if an edit is refused or not approved, or `check` finds a problem. It exits with 2
for a bad command line or schedule, and with 3 if it couldn't save or print.

## The schedule

    length 30000 mm                   # from root to tip
    width 600 mm                      # of every ply, for weights
    spacing 150 mm                    # least distance between any two ply ends
    shortest 500 mm                   # least length of an unlocked ply
    fabric UD 0.88 mm 1750 g/m2       # cured thickness and weight
    fabric BX 0.56 mm 1100 g/m2
    pattern UD/0 UD/0 BX/45 BX/-45    # FABRIC/DEGREES, repeated from the mold upward
    needs 2 at 0 deg over 0..12000    # a required count in one fiber direction

    ply P1 UD/0 0..30000 locked       # the first ply lies against the mold
    ply P2 UD/0 0..18000

    note thickness at 3000 = 1.760 mm
    note weight over 0..12000 = 25.200 kg
    note weight = ? kg                # the next edit fills this in

`length`, `width`, `spacing` and `pattern` each appear once, `shortest` at most once, and anything
after `#` is a comment. Positions are whole millimetres from the root, and a span includes its start
but not its end. Sizes, fabric weights and counts go up to 1,000,000. NOTES.md says how plies are
chosen and ends are moved.

## Joining two plies

Lowering a count and putting it back leaves the cut plies spliced. `plies join` mends one splice,
and takes the two identifiers in either order. The ply that's listed earlier keeps its identifier,
line and place, and runs from the smaller start to the larger end, across any gap. The later one's
line stays as a `# removed:` comment. Nothing is staggered, and the notes are refreshed.

It exits with 2 if an identifier isn't a ply's, or both are the same. The join is refused if:

- the two differ in fabric or direction, or the earlier one is a skin
- a ply that's listed between them overlaps the later one
- a locked ply would grow or be removed
- the schedule would then miss a requirement, or have bunched ends or a short ply, even if it
  already did

## Short plies

A ply is *short* if it's unlocked and shorter than the `shortest` line, which can be from 0 to the
blade's length. Without that line, nothing is short. `check` fails on short plies, and no edit leaves
one. For `set`:

- A short ply with no length in the stretch refuses the edit.
- An *offcut* is a short piece of an old ply that a cut leaves wholly outside the stretch. It's
  dropped unless a requirement needs it, and listed under `Offcuts dropped` before you approve.
- Whatever is still short is lengthened to the limit, and then the ends are staggered. If that makes
  a taper in the stretch too long, the edit is refused.

## Skins

A schedule doesn't say which plies are skins, so each edit finds them by this rule:

- A ply is *whole* if it's locked and runs from root to tip.
- The *cover* is the unbroken run of whole plies at the end of the ply list. If every ply is whole,
  it's just the last one. A schedule's only ply is never a cover.
- The *inner skin* is the unbroken run of whole plies at the start of the list that are of a fabric
  that the cover has, leaving out the cover itself. With no cover, there's no inner skin.

The pattern ignores both skins, even if it names their fabric, and every new ply goes between them.
If the pattern names no other ply of the schedule, the first new one goes directly beneath the
cover. Skins still count toward the count, the requirements, the thickness and the weight.

## Limits

- A skin that the rule doesn't find, such as a short or unlocked one, needs a fabric name of its
  own. Otherwise it's taken for a ply of the pattern, and new plies can go above it.
- A crowded stretch may be refused, even though some way of staggering its ends exists.
- An earlier edit's taper is extended before the pattern is followed, which can leave a direction
  with fewer plies than the pattern gives.
- Filling a thin place can remove a direction's only ply there, unless a `needs` line asks for it.
- A raise can splice, cut back or replace a ply that the count has room for in only part of the
  stretch.
- Where plies share no position and compete for room, one may be left unextended though new plies
  could have given way to it.
- Raising a count over a splice can drop an offcut.
- Joining two stacked plies removes a layer.
- Saving replaces the file, so a second hard link to it keeps the old text.

## What's proved, and what's tested

**Checked on every `set`.** The planner itself isn't proved. Its new text is read back and checked,
and the program stops without saving if the check fails. It's proved that no `set` is saved
without passing that check, and that passing it means that:

- every position has its required count in each direction
- no two ply ends are closer than the spacing, apart from those on the root or the tip
- no unlocked ply is shorter than the `shortest` line
- locked plies are unchanged
- plies keep their identifiers, fabrics, directions and order, and an identifier disappears only
  with a ply that lay wholly inside the stretch, apart from its dropped offcuts
- the stretch has at least the count everywhere, exactly the count somewhere, and extra plies only
  in tapers
- outside the stretch, each ply or a piece split from it still lies wherever it did, apart from the
  edit's dropped offcuts
- a dropped offcut is shorter than the `shortest` line, and runs from an edge of the stretch to the
  end of an unlocked ply that crossed that edge
- if you only ask for more plies, and the requirements were already met, a ply that ran right
  through the stretch still does
- if the requirements were met, the unlocked plies in the stretch are separate layers that share a
  position, and the count has room for them all, each runs right across the stretch, uncut. Telling
  whether those conditions hold is only tested
- no ply gains any length except in the stretch or near it
- an inserted ply is unlocked, is of a kind that the pattern names, and reaches into the stretch
- the skins that the rule above finds are still the bottom and the top of the stack, with no new
  ply beneath the inner skin, above the cover or inside either
- a piece that's split from a ply keeps that ply's place in the stack, and the gap before it is in
  the stretch
- the notes are about the same things as before, and each has the right value

NOTES.md says what counts as a taper, and as near. Both are upper limits, so a taper can pass that's
longer than it needs to be. A planner that refused every edit would pass too, and so would one that
took the pattern's kinds in the wrong order, kept a needless offcut or lengthened a ply unevenly.

**Proved about `join`.** If a join is made:

- the earlier ply runs from the smaller start to the larger end, the later one has gone, and every
  other ply is unchanged and in the same order
- the joined ply lies everywhere that either did, with the fabric and direction of both
- no ply that was listed between them overlapped the later one, and locked plies are unchanged
- every requirement is met, no two ends are closer than the spacing, and no ply is short

The new text is checked on every join. It's read back, and the program stops without saving unless
it has just those plies, and the same notes with the right values. It's only tested that a ply can't
be joined into a skin, and that a join is refused only for the reasons under "Joining two plies".

**Proved about thickness and weight.** A note's thickness is the sum of the plies at its position.
Its weight is the sum over every millimetre of every ply in its span, to the nearest gram.

**Proved about `check`.** If it can read the schedule and print, it fails exactly when a required
count isn't met, two ends are closer than the spacing, a ply is short, or a note is wrong. Which
faults it lists is only tested. For each `needs` line, it names just the first place that falls short.

**Proved about saving.** For both `set` and `join`:

- the edit is the one that you asked for, of the schedule that was read
- the list of changes is printed before you're asked, and before anything is saved
- only the edit's checked text is ever written, and only after `--yes` or an answer of yes
- a dry run writes nothing

That the printed list names every change is only tested. It's proved that a row is made for each
dropped offcut, and each ply that's new, moved or removed, but not that those rows reach the list.
It's also only tested that a save is all or nothing, even in a crash or a power cut, and that it's
refused if the file has changed since it was read.

**Only tested.** The proofs start from the parsed schedule and options, so reading those is only
tested, and so are the wording of messages, the table that `show` prints and which answers mean yes.
These are tested on generated schedules:

- **The list of changes.** Making just the changes that it names has to give the new file, with
  every other line untouched. Its counts and weights are compared with a count of every millimetre.
- **Following the pattern.** The plies that are inserted and cut are compared with a plain model's,
  for plies that run right through the stretch. A layer in several pieces has to give the same stack
  as a whole one. With a spacing of 0, a blade that's only built up has to keep to the pattern
  everywhere, and adding plies to a tapering blade mustn't splice any. These tests have no
  requirements. With a real spacing, building up can skip a ply of the pattern, because an earlier
  edit's taper that reaches into the stretch is extended first.
- **Extending before inserting.** On a blade that tapers both ways, an edit that inserts a ply has
  to run as many old ones across the stretch as there's room for, by the root as by the tip. This
  test has a spacing of 0 and no requirements.
- **Keeping a layer together.** No new ply may come between neighboring pieces of one layer of the
  pattern, unless the edit lays them as two layers.
- **Ignoring the skins.** An edit has to be the same as if they had fabric names of their own, and
  the pattern's plies between them the same as with no skins. A schedule's first ply of the pattern
  has to lie directly beneath the cover.
- **Finding an edit.** A refusal has to name a real fault, or come from a stretch with parts too
  short for the worst tapers. One that blames lengthening has to go away without the limit. A fixed
  set of 1,000 requests, with no limit, may not be refused more often than today.
- **Offcuts and lengthening.** Which offcuts go and where plies grow, before they're staggered, is
  compared with a plain model. A limit that no ply or piece falls short of has to change nothing.
- **Short tapers.** An end outside the stretch goes no farther than its first clear place, or with
  a limit, the first that's at least that far from the stretch.
- **Repeating.** Repeating a `set` changes nothing, even if the edit changed which plies are skins.
- **Joining.** Every pair of plies has to be joined or refused as in a plain model.

Simulations try two edits at once, and crashes and power cuts during a save.
