# Notes

## Rules that must always hold
An edit is a `set` or a `join`. Only `set` has a stretch.

1. Every position keeps at least its required count of plies in each fiber direction.
2. No two ply ends are closer than my spacing, or the edit is refused.
3. My locked plies never change.
4. My plies keep their identifiers, fabrics, directions and order. A piece that's split from one keeps its place in the stack. An identifier goes only when nothing is left of its ply, or I join that ply to one that's listed earlier.
5. From `set`, I get at least the count that I asked for all along the stretch, and exactly that count beyond the tapers. Outside the stretch I lose only offcuts, each of which is listed before I approve, and nothing is added except near it.
6. After an edit, my thickness and weight notes are right, and everything else that I wrote is still there.
7. My file changes only after I've approved the list of changes, and then completely or not at all. The list names every change.
8. An inserted ply follows my pattern, reaches into the stretch, and isn't locked.
9. If I only ask for more plies, and my requirements are met, no ply that runs right through the stretch is cut.
10. No ply is ever put above my cover or beneath my inner skin. README.md says which plies those are.
11. I get the same edit as if those skins had fabric names of their own.
12. No edit leaves an unlocked ply shorter than my `shortest` line allows. Where no ply or piece would be short, that line changes nothing in an edit.
13. Repeating a request changes nothing more, even if the edit changed the skins.
14. A joined ply lies everywhere that either of the two did, and no other ply changes.
15. A join never changes which of two plies lies on top.
16. If my requirements are met, the unlocked plies in the stretch are separate layers that all share a position, and extending them all would pass the count nowhere, then a saved edit runs each of them right across the stretch, uncut, whatever is locked.
17. No new ply comes between neighboring pieces of one layer of my pattern. A piece that the edit uses as a layer of its own is no longer one of those.

## Counts and spacing
- The count includes every ply, whatever its direction, and even if it's locked.
- A ply has one fiber direction, so a stitched biaxial fabric counts toward the one that its line gives. -90 and 90 degrees are one direction.
- Overlapping `needs` lines don't add up. The largest applies. For each line, `check` names just the first place that falls short.
- The spacing covers any two ends, whichever way they face and wherever they are in the stack, even the two ends of one ply. Only those on the root or the tip are exempt.
- A fault that the schedule already has far from the stretch refuses the edit, and is named. Ends that already bunch are spread if one of them is in the stretch or within the spacing of it. Two locked ends that bunch refuse every edit.

## Layers
- Two plies are one layer when they're of one kind (fabric and direction), lie end to end, and have no ply between them in the stack that overlaps both. They may overlap by under a tenth of the shorter one, or by under half if the overlap has a ply end every three spacings, as a stagger does. Except under rule 16, a ply between them parts them just if it overlaps the later one by more than a splice may.
- A layer counts once, and a spliced one counts as running right through. Its lowest piece is extended. Unless the pattern or a requirement calls for them, the others are cut back, or removed if they lie wholly in the stretch. A raise does that too, even to pieces on either side of a locked end.
- Under rule 16, the unlocked plies only have to be separate layers from each other. So one that's spliced to a locked ply is run right across beside it, even if that skips a slot of the pattern. If they don't all fit, the two count as one layer.

## Extending before inserting
- A ply that the count and the requirements have room for all along the stretch is extended right across before any is inserted, even if that skips slots of the pattern, and wherever locked plies start or end. For this, layers, the thickest place and a ply at the edge are judged over the whole stretch. But where plies share no position and compete for room, one may be left unextended.
- If there's room for only some of those plies, they're chosen as for the part with the most locked plies. If no position has too many plies, none is run across at the cost of another layer's place in some part.
- The stack at the stretch's thickest place is the starting point instead if no other place has more of any kind, and extending every ply would skip more slots, or as many and pass the count. The other plies are then cut back, unless the pattern calls for them.
- If the pattern's next ply already stops right at the edge of the stretch, it's extended in place of a new one.
- Where a locked ply ends inside the stretch, or the count can't meet two requirements at once, other plies take over with an overlap. Apart from the plies that run right across, the parts between are laid from the root outward, and each carries on the plies of the one before as far as the count allows. An edit that adds no ply to the stretch is just laid part by part.

## Inserting
- A new ply fills the lowest slot of the pattern that the stack skips. The stack may begin at any slot.
- The pattern ignores plies of a kind that it doesn't name. Locking a ply that isn't a skin doesn't keep new ones from going above it.
- A new ply that goes directly above a ply also goes above the other pieces of that layer that are listed straight after it, even locked ones and those outside the stretch. Layers are judged by the plies' spans before the edit.
- If the stretch has no ply of the pattern, a new one goes above the pattern's top ply elsewhere. If there's none and no cover either, it goes beneath the top ply in the stretch, unless that's the schedule's first.
- A direction that has too few plies inside the stretch is made up from the pattern, even if another ply has to go. If the pattern lacks that direction, the edit is refused.

## Cutting
- A ply that ends inside the stretch is cut back first even if that skips slots of the pattern. Otherwise the ply to cut is one that the pattern names, if possible, and whose loss leaves the fewest skipped slots. A tie goes to the one with the least length in the stretch, and then the highest.
- A ply that runs on past both edges becomes two. Of the pieces that remain, the one nearest the root keeps the identifier and the line, and any other gets a new one.
- A cut isn't made if its two ends would meet once they're staggered. If that leaves extra plies beyond the tapers, the edit is refused.

## Tapers
- Staggering only ever extends an end. So cutting 10 plies over 2,850 mm, with a spacing of 150, leaves only 150 mm at the count.
- A moved end may push the next one along, and one that finds no room runs out to the root or the tip. Of several new or cut ends at one position, the lowest ply's goes farthest.
- Three ways of staggering are tried, and the one that adds the least fabric wins, with fabric inside the stretch counting ten times. If all three leave no part of the stretch at its count, the edit is refused.
- Extra plies in the stretch have to run unbroken from one of its edges, a locked end or a requirement's end. Each step of such a taper with k extra plies is shorter than 2k + 1 spacings, which is what it would take to drop them and take them up again.
- A position is near the stretch if every millimetre on the way there is within the spacing of a ply end, from before the edit or after it. For this, the stretch counts as longer by the `shortest` limit at each edge. So a close run of ends carries the edit as far as it goes. With ends 200 mm apart and a spacing of 150, one more ply over 500 mm extends 13 others, up to 2 m away.
- If an edit uncovers a skin, and that lets a taper be shorter, the same edit shortens it. So that rule 11 holds, that goes for an uncovered whole ply that would be a skin if the cover had its fabric.

## Short plies
- Plies are chosen as without the limit, and pieces are measured as they're cut.
- Offcuts are taken from the top of the stack down. Each is dropped unless the plies and offcuts that remain would then miss a requirement. One isn't listed as dropped if another piece of its ply grows back over all of it.
- An offcut that has to stay grows away from the stretch, or into it if it's stopped by the root or the tip. If another ply is then lengthened or staggered over the requirement of one that grew inward, that one is dropped after all, and listed.
- Any other short ply grows equally at both ends to exactly the limit, with an odd millimetre toward the tip. What would pass the root or the tip goes on the other end.
- Two pieces that meet once they're lengthened are one ply again, which keeps their added length.
- If the stretch already has its count, a short ply is still lengthened. But one that's only in a taper is cut out, and its offcut is dropped unless it's needed.
- Once the stretch has its count, a taper isn't shortened if the cut would leave a short piece in the stretch, and a ply that's long enough is cut only where it would be without the limit.

## Joins
- A locked ply that already lies wherever the later one does can take it in, unless it's a skin.
- Faults are judged after the join, so one that mends the schedule's last fault is made.
- A refused join gives one reason. Fabric and direction come first, then a ply in between, locks, skins, requirements, spacing and short plies.
- Repeating a join exits with 2, since the later ply is gone.

## The file
- New identifiers count on from the highest numbered ply, and skip any word that's in the file. A removed ply's line stays as a `# removed:` comment.
- Notes are written to the micrometre and the gram. One whose value is already right keeps its spelling. Thickness at the tip is that just inside it.
- Lines end with LF or CR LF. A file with text after any other line break, even in a comment, isn't read.
- A file that was cut short isn't noticed, if what's left is a valid schedule.
