# plies

A turbine blade is built from sheets of fabric, called *plies*, that are stacked in a mold. Each ply
runs between two distances from the blade's root, and a text file called the *schedule* lists them.

`plies` changes how many plies lie over a *stretch*, which is the part of the blade between two
distances that you choose. It inserts or cuts plies by your stacking pattern, moves nearby ends so
that they don't bunch, and refreshes your thickness and weight notes. It lists each change, and
edits the schedule only if you approve.

## Running it

Build the program with `stet build -o tmp/plies`. Then ask for 6 plies between 13 m and 17 m, on a
copy of the example:

    $ cp examples/spar-cap.plies tmp/blade.plies
    $ tmp/plies set tmp/blade.plies --from 13000 --to 17000 --count 6
    Plies
      shorten  P06  UD/0  0..13150      was 0..18000
      split    P11  UD/0  17000..18000  from P06
      shorten  P07  UD/0  0..13000      was 0..14100
    Ply count
      13000..13150  8 -> 7
      13150..14100  8 -> 6
      14100..17000  7 -> 6
    Notes
      weight  155.115 -> 149.918 kg
    Weight: 155.115 -> 149.918 kg
    Save these changes? [y/N]

This cuts two plies out of the stretch, and leaves their ends 150 mm apart, as the example's spacing
requires. The part of P06 beyond the stretch becomes P11. Answer `y` to save the changes.

| Command | What it does |
|-|-|
| `plies set FILE --from MM --to MM --count N` | Gives the stretch N plies in all, from 0 to 5,000. `--yes` saves without asking, and `--dry-run` only lists the changes. |
| `plies join FILE ID ID` | Joins two plies into one, with the same `--yes` and `--dry-run`. |
| `plies show FILE` | Prints the counts and the thickness along the blade, and its weight. |
| `plies check FILE` | Lists missing plies, bunched ends, short plies and notes that are out of date. |

It exits with 1 if an edit is refused or not approved, or `check` finds a problem. It exits with 2
for a bad command line or schedule, and with 3 if it couldn't save or print.

## The schedule

    length 30000 mm                   # from root to tip
    width 600 mm                      # of every ply, for weights
    spacing 150 mm                    # least distance between any two ply ends
    shortest 500 mm                   # least length of an unlocked ply
    fabric UD 0.88 mm 1750 g/m2       # cured thickness and weight
    fabric BX 0.56 mm 1100 g/m2
    pattern UD/0 UD/0 BX/45 BX/-45    # FABRIC/DEGREES, repeated from the mold upward
    needs 2 at 0 deg over 0..12000    # a required count in one fiber direction

    ply P1 UD/0 0..30000 locked       # the first ply lies against the mold
    ply P2 UD/0 0..18000

    note thickness at 3000 = 1.760 mm
    note weight over 0..12000 = 25.200 kg
    note weight = ? kg                # the next edit fills this in

`length`, `width`, `spacing` and `pattern` each appear once, `shortest` at most once, and anything
after `#` is a comment. A `needs` line is called a *requirement*, and a `locked` ply never changes.
Positions are whole millimetres from the root, and a span includes its start but not its end. Sizes,
fabric weights and counts go up to 1,000,000.

## How `set` chooses plies

A *layer* is one ply, or several of the same fabric and direction that lie end to end. A *splice* is
the short overlap where one of those takes over from the next. Ply ends have to keep the spacing, so
the count changes in steps, and a run of those steps is a *taper*.

1. `set` starts from the layers that are already in the stretch, and extends those that the count
   has room for right across it.
2. If there are too few, it inserts plies. They fill any slots of the pattern that the stack skips,
   and then carry the pattern on upward.
3. If there are too many, it cuts plies out of the stretch. Those that end inside it go first, and
   then those whose loss disturbs the pattern least. Locked and required plies stay.
4. It *staggers* the ends, by extending them until they keep the spacing. So the taper lies outside
   a stretch that gains plies, and inside one that loses them.

If it can't meet the requirements or keep the spacing, it refuses the edit and says why. NOTES.md
has the exact rules.

## Skins

A schedule doesn't say which plies are skins, so each edit finds them by this rule:

- A ply is *whole* if it's locked and runs from root to tip.
- The *cover* is the unbroken run of whole plies at the end of the ply list. If every ply is whole,
  it's just the last one. A schedule's only ply is never a cover.
- The *inner skin* is the unbroken run of whole plies at the start of the list that are of a fabric
  that the cover has, leaving out the cover itself. With no cover, there's no inner skin.

The pattern ignores both skins, even if it names their fabric, and every new ply goes between them.
If the pattern names no other ply of the schedule, the first new one goes directly beneath the
cover. Skins still count toward the count, the requirements, the thickness and the weight.

## Short plies

A ply is *short* if it's unlocked and shorter than the `shortest` line, which can be from 0 to the
blade's length. Without that line, nothing is short. `check` fails on short plies, and no edit leaves
one. For `set`:

- A short ply with no length in the stretch refuses the edit.
- An *offcut* is a short piece of an old ply that a cut leaves wholly outside the stretch. It's
  dropped unless a requirement needs it, and listed under `Offcuts dropped` before you approve.
- Whatever is still short is lengthened to the limit, and then the ends are staggered. If that makes
  a taper in the stretch too long, the edit is refused.

## Joining two plies

Lowering a count and putting it back leaves the cut plies spliced. `plies join` mends one splice,
and takes the two identifiers in either order. The ply that's listed earlier keeps its identifier,
line and place, and runs from the smaller start to the larger end, across any gap. The later one's
line stays as a `# removed:` comment. Nothing is staggered, and the notes are refreshed.

It exits with 2 if an identifier isn't a ply's, or both are the same. The join is refused if:

- the two differ in fabric or direction, or the earlier one is a skin
- a ply that's listed between them overlaps the later one
- a locked ply would grow or be removed
- the schedule would then miss a requirement, or have bunched ends or a short ply, even if it
  already did

## Limits

- A skin that the rule doesn't find, such as a short or unlocked one, needs a fabric name of its
  own. Otherwise it's taken for a ply of the pattern, and new plies can go above it.
- A crowded stretch may be refused, even though some way of staggering its ends exists.
- An earlier edit's taper is extended before the pattern is followed, which can leave a direction
  with fewer plies than the pattern gives.
- Filling a thin place can remove a direction's only ply there, unless a `needs` line asks for it.
- A raise can splice, cut back or replace a ply that the count has room for in only part of the
  stretch.
- Where plies share no position and compete for room, one may be left unextended though new plies
  could have given way to it.
- Raising a count over a splice can drop an offcut.
- Joining two stacked plies removes a layer.
- Saving replaces the file, so a second hard link to it keeps the old text.

## What's proved

**A `set` is checked before it's saved.** Its new text is read back and checked on every call, and
the program stops without saving if that fails. It's proved that in an edit that passes:

- Every requirement is met, no ply is short, and no two ends are closer than the spacing, apart from
  those on the root or the tip.
- The stretch has at least the count everywhere, exactly the count somewhere, and extra plies only
  in tapers.
- Locked plies are unchanged, and the skins are still the bottom and the top of the stack.
- The plies that remain keep their identifiers, fabrics, directions and order, and a piece that's
  split from one keeps its place in the stack.
- Outside the stretch, only offcuts are lost, and nothing is added except near it.
- An inserted ply is unlocked, is of a kind that the pattern names, and reaches into the stretch.
- If the requirements were met and you only ask for more plies, a ply that ran right through the
  stretch still does.
- If the check finds that the unlocked plies in the stretch all fit across it, each runs right
  across it.
- The notes are about the same things as before. A thickness is the sum of the plies at its
  position, and a weight is that of the fabric in its span, to the nearest gram.

NOTES.md says when plies all fit, and gives the upper limits on a taper and on what's near.

**A `join` changes just the two plies.** The joined ply lies wherever either did, no ply that was
listed between them overlapped the later one, and locked plies are unchanged. The requirements, the
spacing and the shortest length are kept. The new text and its notes are checked on every call.

**`check` fails exactly when there's a problem,** if it can read the schedule and print. A problem
is a missed requirement, bunched ends, a short ply or a wrong note.

**Only what you approve is saved.** All that's ever written is the checked text of the edit that you
asked for, once its list of changes is printed and you've said yes or given `--yes`. A dry run
writes nothing.

## What's only tested

- **Finding a good edit.** A program that refused every edit would pass the proofs. So tests cover
  whether a refusal is fair, following the pattern, ignoring the skins, extending before inserting,
  telling whether plies all fit, and keeping a layer together. They also cover which offcuts go, how
  plies are lengthened, and that tapers have no needless length. The generated tests of the pattern
  have no requirements, and those of building up a blade and of how many plies are extended also
  have a spacing of 0.
- **Repeating.** A `set` that's repeated changes nothing more.
- **Refusing a join.** A join into a skin is refused, and a join is refused only for the reasons
  that are listed above.
- **The list of changes.** It names every change, and the file's other lines stay as they were.
- **Saving.** A save is all or nothing, even in a simulated crash or power cut. It's refused if the
  file has changed since it was read, and two edits at once don't lose each other's changes.
- **Reading and printing.** That covers the schedule, the options, which answers mean yes, the
  messages, the table that `show` prints, and which faults `check` lists.

Many of these tests compare edits of generated schedules with slow, plain models.

## Working on the code

Run `stet prove --thorough` and `stet test --thorough --scripts` to check a change, and
`stet release -o out/plies` to ship it. A `set` is planned in src/planner.stet, which isn't proved.
Then src/proposal.stet checks the plan against src/rules.stet, and src/main.stet saves it.
