# Notes

## Open questions about the spec
- **Should a later mark on the way to the first finale always have a domino right on it?** It does today, and that can cost a run 10 ms or so of its quickest or slowest time. The first finale then gets uneven spacings to win that back, which take about 1.5 m of run. So with shorter runs, or with many such marks, it can be apart though it's together by itself. The mark could instead go to the nearest domino, up to 19 mm off, but then I'd be told that places fell together when they didn't, against rule 5.

## Rules that must always hold
1. The cart never crosses a standing domino.
2. Every domino of my drawing is either laid once, or reported with its branch as out of reach.
3. A domino falls only when it's started or struck.
4. The number laid equals the number taken from the supply.
5. Places that I marked alike fall together if spacing and my timers can bring that about, in whatever order I write their runs, and I'm never told that they did when they didn't. Together is within 10 ms, unless the drawing gives its own tolerance. Uneven spacings aren't searched, which sets three limits:
   - A stretch is taken to be quickest and slowest when it's evenly spaced. An uneven spacing can be about 2% quicker, or about 10 ms on a short stretch, so a finale at the very limit may be reported as apart though some spacing would do.
   - So may one whose stretches have only a dozen or so dominoes, if it has three or more marks or a tolerance under 10 ms.
   - Very short runs, of about 10 cm, that are cut in two by a branch or a timer may miss even the default tolerance, with only two marks.
6. Balancing never stands two dominoes on each other, or too far apart for one to fell the next.
7. A stretch that's reported as out of reach couldn't have been laid whole along with the rest.
8. A timer's domino falls exactly its reported wait after it's first pushed or struck, and that wait is within what I drew.
9. The fall never slips past a timer along its run, even on a bend or at a fork.
10. When I'm told that the cart parked, its last move really ended on my spot, and the distance and the time include getting there.
11. `park` changes nothing in the frames or the report but the cart's line.
12. If my first finale is together when it's the only one, it's still together when I mark later ones. The open question above has the one exception.

## Other rules
- A domino is 48 by 24 by 8 mm. Every strike gives the same kick, even from the side, and a domino tips along its own axis. Walls and fallen dominoes don't slow one down.
- A place "falls" or "arrives" when its domino is struck, or at a timer, when it's let go. A mark on a corner is at the middle of the bend.
- A run can fall into another that's near it. That isn't refused, and the report gives the times that result, and what's left standing.
- A branch runs straight for up to 100 mm before it heads for its first point, and for less if that leaves no room to turn. At a fork, the two leave 15 degrees to each side.
- A run with no finale gets a middling spacing.
- If finales conflict, the one that's marked first in the drawing wins, but it gives up as much of the tolerance as lets a later one coincide. A finale that can't coincide is brought as close as spacing and the timers allow, once those that can have been. A stretch of only a dozen or so dominoes may miss its time by a few ms. If that parts a finale, its later marks try missing as the first did.
- Once the finales are settled, each ranged wait is made as short as it can be without widening any, the last in the drawing first. The spacing is chosen after that. If a stretch then misses its time, as even a long one can by a few ms near its limit, and that parts a finale or widens one that's apart, all the waits are set again by the same rule for that spacing.
- If that isn't enough, other stretches make up for the miss. Each fork, timer and mark on the way to a finale may then move by up to 31 ms from its planned time, and the waits are set again. The finales go in the same order, and none is disturbed for a later one. The search gives up if it takes long, as it can with thousands of short stretches, and then the finale stays as it was.
- If the first finale is still apart, but would be together by itself, its runs are spaced as if it were, and the later finales make do with the rest.
- A falling domino that reaches a timer's domino strikes nothing that it would have to lean farther to touch, even once the timer has let go. Another run can still fall into those beyond, and so can a part of the same run that passes close by. A timer whose domino wasn't laid stops nothing.
- A name that marks only one place is refused, as a likely misspelling. A point takes one mark and one wait. Points that have either are at least 14 mm from each other and from the run's first domino, except that a wait may also be on a start's first point. A mark there is refused, even with a wait.
- The cart is round and 100 mm across, and turns on the spot. It lays from 90 mm to the left or right of a domino, by a boom that rides above the dominoes' tops, so "crossing" one means touching it with the body. It rolls at 0.5 m/s, and lays at most four dominoes a second. Its routes are short, but not always the shortest.
- The grid rounds toward safety, so the cart may refuse to come within 86 mm of a domino's center.
- A branch may be laid from either end, or in several stretches.
- A spiral is laid toward the depot: from the inside out, unless the depot is in its middle. That goes for any run that turns one and a half times or more past its domino that's nearest to the depot, counting the branches that carry it on. What stands inside it is laid first. A run with a spiral at each end is laid in two stretches, and so is a spiral whose outer end the cart can't get to once the rest stands.
- A domino is out of reach if the walls leave no room on either side of it. The rest of its branch is still laid. If stretches block each other whatever the order, the shortest is left out whole, until the rest can be laid. Then any of those that can be laid after all are put back, the last first. That doesn't always lay the most dominoes.
- The first load is the odd one, and every later load fills the hopper.
- A supply that's too small, or a depot or a parking spot with no room for the cart, is refused before anything is laid. If both have no room, the depot is named. A run that's left out for blocking another still takes up room there.
- The drive to the parking spot goes around just the dominoes that were laid. If the spot is the depot, it's the usual drive home.
- A floor is at most a kilometer on a side, so that places fit in 32 bits.
- `--svg` replaces frames of the same name, and leaves the folder's other files alone.
