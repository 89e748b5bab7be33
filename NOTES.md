# Notes

## Open questions about the spec
- **What shape is the cart?** The spec doesn't say. Here it's round, turns on the spot, and sets each domino down beside itself from a boom that rides above the dominoes' tops. "Crossing" a domino means touching it with the body.
- **Should the rest be laid when part of a branch is out of reach?** Here it is, so that the artist has only the gap to fill by hand.
- **Which run is left out when some block each other?** Here the shorter ones are, but never one that could be laid along with the rest. That doesn't always lay the most dominoes.
- **Should only the blocked part of a stretch be left out?** Here all of it is, even if it's 9.5 m long and giving up its first 60 cm would let the rest be laid. Leaving out less would take a search for where to cut.
- **How hard should balancing try?** Here a stretch is taken to be quickest and slowest when it's evenly spaced. An uneven spacing can be about 2% quicker, or about 10 ms on a short stretch, so a finale at the very limit may be reported as apart though some spacing would do. So may one whose stretches have only a dozen or so dominoes, if it has three or more marks or a tolerance under 10 ms. These fall short of rule 5. Mending them would take a search of each stretch's spacings, and would change most layouts.
- **How close is "the same moment"?** Here it's 10 ms, unless the drawing gives its own tolerance.

## Rules that must always hold
1. The cart never crosses a standing domino.
2. Every domino of my drawing is either laid once, or reported with its branch as out of reach.
3. A domino falls only when it's started or struck.
4. The number laid equals the number taken from the supply.
5. Places that I marked alike fall together if spacing can bring that about, and I'm never told that they did when they didn't.
6. Balancing never stands two dominoes on each other, or too far apart for one to fell the next.
7. A stretch that's reported as out of reach couldn't have been laid whole along with the rest.

## Other rules
- A domino is 48 by 24 by 8 mm. Every strike gives the same kick, even from the side, and a domino tips along its own axis. Walls and fallen dominoes don't slow one down.
- A place "falls" or "arrives" when its domino is struck. A mark on a corner is at the middle of the bend.
- A run can fall into another that's near it. That isn't refused, and the report gives the times that result, and what's left standing.
- A branch runs straight for up to 100 mm before it heads for its first point, and for less if that leaves no room to turn. At a fork, the two leave 15 degrees to each side.
- A run with no finale gets a middling spacing.
- If finales conflict, the one that's marked first in the drawing wins, but it gives up as much of the tolerance as lets a later one coincide. A finale that can't coincide is brought as close as spacing allows, once those that can have been. A stretch of only a dozen or so dominoes may miss its time by a few ms. If that parts a finale, its later marks try missing as the first did.
- A name that marks only one place is refused, as a likely misspelling. A point takes one mark, and marks are at least 14 mm from each other and from the run's first domino.
- The cart is 100 mm across, and lays from 90 mm to the left or right of a domino. It rolls at 0.5 m/s, and lays at most four dominoes a second. Its routes are short, but not always the shortest.
- The grid rounds toward safety, so the cart may refuse to come within 86 mm of a domino's center.
- A branch may be laid from either end, or in several stretches.
- A domino is out of reach if the walls leave no room on either side of it. If stretches block each other whatever the order, the shortest is left out whole, until the rest can be laid. Then any of those that can be laid after all are put back, the last first.
- The first load is the odd one, and every later load fills the hopper.
- A supply that's too small, or a depot with no room for the cart, is refused before anything is laid.
- A floor is at most a kilometer on a side, so that places fit in 32 bits.
- `--svg` replaces frames of the same name, and leaves the folder's other files alone.
