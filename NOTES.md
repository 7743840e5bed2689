# Notes

## Open questions about the spec
- **Where does the taper go?** Staggered ends need room, so the count can't jump at the edge of a stretch. Ends are only ever extended, which puts the taper on the thinner side: outside a stretch that gains plies, and inside one that loses them.
- **Does removing a ply remove all of it?** It's cut out of the stretch only. A ply that runs on past both edges becomes two: the root piece keeps the identifier, and the tip piece gets a new one.
- **Which ends does the spacing cover?** Any two, whichever way they face and wherever they are in the stack, even the two ends of one ply. Ends on the root or the tip itself are exempt.
- **What if the schedule already breaks a rule far from the stretch?** The edit is refused, and names the fault. Only nearby ends may be moved, and a schedule that breaks a rule is never saved.
- **Can a ply have several fiber directions?** No. A stitched biaxial fabric counts toward the one direction that its line gives.

## Rules that must always hold
1. Every position keeps at least its required count of plies in each fiber direction.
2. No two ply ends are closer than my spacing, or the edit is refused.
3. My locked plies never change.
4. My plies keep their identifiers, fabrics, directions and order.
5. I get at least the count that I asked for all along the stretch, and exactly that count beyond the tapers. Nothing is cut away outside the stretch.
6. After an edit, my thickness and weight notes are right, and everything else that I wrote is still there.
7. My file changes only after I've approved the list of changes, and then completely or not at all.
