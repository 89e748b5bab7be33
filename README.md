# dominocart

You draw branching domino runs, and mark the places that should fall at the same moment. This tool spaces the dominoes so that they do, finds an order in which a simulated cart can lay them without crossing its own work, and then topples them to check. It prints frames, the laying order, refill stops and arrival times.

    stet build -o tmp/dominocart
    tmp/dominocart examples/fork.txt
    tmp/dominocart examples/garden.txt --frames 4 --size 120
    tmp/dominocart examples/garden.txt --frames 20 --svg tmp/film

With no file, it reads standard input. `--frames N` draws N frames of the laying and N of the toppling, and `--svg` saves them as pictures instead. In the terminal, `.` is a planned domino, `| / = \` a standing one, `*` a falling one and `_` a fallen one. `@` is the cart, and `D` is the depot.

It exits with 0 if everything was laid and fell and every finale coincided, with 1 if the report names a flaw, with 2 if the drawing can't be used, and with 3 if output was lost.

## A drawing

    floor 2400 1200   # millimeters, with 0,0 at the top left
    depot 150,150     # where the cart starts, refills and ends
    hopper 60         # how many it carries (200 by default)
    supply 500        # how many there are (no limit by default)
    tolerance 5       # how many ms a finale may be spread over (10 by default)

    start stem 200,600 800,600
    branch upper from stem 1100,300 1900,300 *bang
    branch lower from stem 1100,1000 2000,1000
      2200,700 *bang

- A `start` is a run that's pushed by hand. All of them are pushed at once.
- A `branch` carries on from the end of a run above it. Two from the same run make a fork.
- `*name` marks the point before it, at the end of a run or along it. Marks of one name are a finale.
- A line of just points and marks continues the run above.
- Corners are rounded for you, down to a radius of 60 mm. Runs can't cross.

Closer dominoes fall faster: a meter takes from 0.7 to 1.25 seconds. So spacing can balance a branch against one that's up to about 1.75 times as long.

## How it works

| Step | In src/ |
|-|-|
| Choose when each fork and mark should fall, and space the dominoes to match | layout, track, timing, spacing |
| Order the work by picking the finished layout up, and reversing that | planner, route |
| Drive the cart, tick by tick, over a grid with a bit for each square centimeter | cart, grid |
| Topple by geometry alone, updating only the dominoes in motion | topple, tipping, domino, field |
| Judge and present the result | show, report, frames, text_picture, svg_picture |

A million dominoes on a floor of 100 by 100 m take 5 to 12 seconds, and about 100 MB.

## What's proved

- The number of dominoes laid equals the number taken from the supply, and the refill stops add up to it.
- A domino falls only if it's a start, or one that fell before it could strike it. One that isn't listed as laid never falls. The geometry of what can strike what, and the moment that it does, are only tested.
- Whatever time it's asked for, the spacing puts each domino 14 to 38 mm along the track from the one before. That these always fell each other, even on the tightest bend, is only tested.
- A finale is judged to be together just when all of its marks fell, within the tolerance of each other.

## What's checked on every run

- The cart looks at its grid at every tick that it rolls and every domino that it lays, and the program panics if it's in a blocked cell. It's proved that this check is enough: the cart's center stays 63 mm from the center of every domino that it has laid, which is its own radius and a domino's. That the planner's routes never set the check off is only tested.
- No two dominoes overlap, and none stands in a wall. Otherwise the drawing is refused.

## What's only tested

Everything else, including that each domino is either laid once or reported as out of reach, and that balancing makes finales coincide. The grid, the routes, the schedule and the toppling are each compared with a plain, slow version.
