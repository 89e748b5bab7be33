# Notes

## Open questions about the spec
- **What shape is the cart?** The spec doesn't say. Here it's round, turns on the spot, and sets each domino down beside itself from a boom that rides above the dominoes' tops. "Crossing" a domino means touching it with the body.
- **Should the rest be laid when part of a branch is out of reach?** Here it is, so that the artist has only the gap to fill by hand.
- **How close is "the same moment"?** Here it's 10 ms, unless the drawing gives its own tolerance.

## Rules that must always hold
1. The cart never crosses a standing domino.
2. Every domino of my drawing is either laid once, or reported with its branch as out of reach.
3. A domino falls only when it's started or struck.
4. The number laid equals the number taken from the supply.
5. Places that I marked alike fall together if spacing can bring that about, and I'm never told that they did when they didn't.
6. Balancing never stands two dominoes on each other, or too far apart for one to fell the next.
