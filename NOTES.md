# Notes

## Rules that must always hold
1. The cart never crosses a standing domino.
2. Every domino of my drawing is either laid once, or reported with its branch as out of reach.
3. A domino falls only when it's started or struck.
4. The number laid equals the number taken from the supply.
5. Places that I marked alike fall together if spacing and my timers can bring that about, in whatever order I write their runs, and I'm never told that they did when they didn't. Together is within 10 ms, unless the drawing gives its own tolerance. Uneven spacings aren't searched, which sets three limits:
   - A stretch is taken to be quickest and slowest when it's evenly spaced. An uneven spacing can be about 2% quicker, or about 10 ms on a short stretch, so a finale at the very limit may be reported as apart though some spacing would do.
   - So may one whose stretches have only a dozen or so dominoes, if it has three or more marks or a tolerance under 10 ms.
   - Very short runs, of about 10 cm, that are cut in two by a branch or a timer may miss even the default tolerance, with only two marks.
6. Balancing never stands two dominoes on each other, or too far apart for one to fell the next.
7. A stretch that's reported as out of reach couldn't have been laid whole along with the rest.
8. A timer's domino falls exactly its reported wait after it's first pushed or struck, and that wait is within what I drew.
9. The fall never slips past a timer along its run, even on a bend or at a fork.
10. When I'm told that the cart parked, its last move really ended on my spot, and the distance and the time include getting there.
11. `park` changes nothing in the frames or the report but the cart's line.
12. If my first finale is together when it's the only one, it's still together when I mark later ones. A mark always has a domino right on it, which sets one limit:
    - A later mark on the way to the first finale can cost a run 10 ms or so of its quickest or slowest time. Uneven spacings win that back, given about 1.5 m of run. With shorter runs, or with many such marks, the first finale can be apart though it's together by itself.

## Other rules

### The drawing
- A name that marks only one place is refused, as a likely misspelling.
- A point takes one mark and one wait. Points that have either are at least 14 mm from each other and from the run's first domino. A start's first point may have a wait, but never a mark.
- A mark on a corner is at the middle of the bend.
- A branch runs straight for up to 100 mm before it heads for its first point, and for less if that leaves no room to turn. At a fork, the two leave 15 degrees to each side.
- A supply that's too small, or a depot or a parking spot with no room for the cart, is refused before anything is laid. If both have no room, the depot is named. A run that's left out for blocking another still takes up room there.

### The fall
- A domino is 48 by 24 by 8 mm. Every strike gives the same kick, even from the side, and a domino tips along its own axis. Walls and fallen dominoes don't slow one down.
- A place with no timer "falls" or "arrives" when its domino is struck.
- A falling domino that reaches a timer's domino strikes nothing that it would have to lean farther to touch, even once the timer has let go. A part of the same run that passes close by can still fall into those beyond. A timer whose domino wasn't laid stops nothing.
- A run with no finale gets a middling spacing.
- Finales are served in the order that they're first marked in the drawing. An earlier one wins a conflict, but gives up as much of the tolerance as lets a later one coincide. Those that can't coincide are then brought as close as they can be. The waits are chosen next, and the spacing last. A stretch that's short, or near its limit, may miss its time by a few ms. If that parts a finale or widens one that's apart, these are tried in turn:
  1. The finale's later marks miss their times as its first did, if that brings them within the tolerance.
  2. All the waits are set again, by the same rule, for the times that the stretches really take.
  3. Other stretches make up for the miss. Each fork, timer and mark on the way to a finale may move by up to 31 ms, and the waits are set again. No finale is disturbed for a later one.
  4. If the first finale is still apart, but would be together by itself, its runs are spaced as if it were alone, and the later finales make do with the rest.

### The cart
- The cart is round and 100 mm across, and turns on the spot. It lays from 90 mm to the left or right of a domino, by a boom that rides above the dominoes' tops, so "crossing" one means touching it with the body. It rolls at 0.5 m/s, and lays at most four dominoes a second.
- A branch may be laid from either end, or in several stretches, but a spiral is laid toward the depot, and after what stands inside it. That's from the inside out, unless the depot is in its middle. A spiral is any run that turns one and a half times or more past its domino that's nearest to the depot, counting the branches that carry it on. It takes two stretches if the run has a spiral at each end, or if the cart can't get to its outer end once the rest stands.
- A domino is out of reach if the walls leave no room on either side of it. The rest of its branch is still laid. If stretches block each other whatever the order, the shortest is left out whole, until the rest can be laid. Then any of those that can be laid after all are put back, the last first.
- The first load is the odd one, and every later load fills the hopper.
- The drive to the parking spot goes around just the dominoes that were laid.
