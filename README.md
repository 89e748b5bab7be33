# dominocart

You draw branching domino runs, and mark the places that should fall at the same moment. This tool spaces the dominoes so that they do, finds an order in which a simulated cart can lay them without crossing its own work, and then topples them to check. It prints frames, the laying order, refill stops and arrival times.

    stet build -o tmp/dominocart
    tmp/dominocart examples/fork.txt
    tmp/dominocart examples/garden.txt --frames 4 --size 120
    tmp/dominocart examples/garden.txt --frames 20 --svg tmp/film

With no file, it reads standard input. `--frames N` draws N frames of the laying and N of the toppling, and `--svg` saves them as pictures instead. In the terminal, `.` is a planned domino, `| / = \` a standing one, `*` a falling one and `_` a fallen one. `@` is the cart, and `D` is the depot.

It exits with 0 if everything was laid and fell and every finale coincided, with 1 if the report names a flaw, with 2 if the drawing can't be used, and with 3 if output was lost.

## A drawing

    floor 2400 1200   # millimeters, with 0,0 at the top left
    depot 150,150     # where the cart starts, refills and ends
    hopper 60         # how many it carries (200 by default)
    supply 500        # how many there are (no limit by default)
    tolerance 5       # how many ms a finale may be spread over (10 by default)

    start stem 200,600 800,600
    branch upper from stem 1100,300 1900,300 *bang
    branch lower from stem 1100,1000 2000,1000
      2200,700 *bang

- A `start` is a run that's pushed by hand. All of them are pushed at once.
- A `branch` carries on from the end of a run above it. Two from the same run make a fork.
- `*name` marks the point before it, at the end of a run or along it. Marks of one name are a finale.
- A line of just points and marks continues the run above.
- Corners are rounded for you, down to a radius of 60 mm. Runs can't cross.

Closer dominoes fall faster: a meter takes from 0.7 to 1.25 seconds. So spacing can balance a branch against one that's up to about 1.75 times as long.

## How it works

| Step | In src/ |
|-|-|
| Choose when each fork and mark should fall, and space the dominoes to match | layout, track, timing, spacing |
| Index the dominoes, and pick out those in single file, which need no search for neighbors | dominoes, field, single_file |
| Order the work by picking the finished layout up, over a grid with a bit for each square centimeter | survey, picker, pending, route, grid, bitmap, cells |
| Cut that into trips from the depot, and reverse them | planner, trail, shade, itinerary |
| Drive the cart, and check that it touches nothing | cart, inspection |
| Topple by geometry alone, with work only for the dominoes in motion | topple, falls, tipping, domino |
| Share the work among the cores | crew, sharing |
| Judge and present the result | show, report, frames, text_picture, svg_picture |

The output is the same on any number of cores. `awk -f test/record.awk` prints a drawing of 916,555 dominoes, which takes about 0.13 seconds and 29 MB on four cores, or 0.33 seconds and 25 MB on one.

src/plain/ has the plain version of the program, which takes 7 seconds and 102 MB for that. It's only for the tests, and is the easier one to read. To change what the program does, change both.

## What's proved

- The number of dominoes that the cart logs as laid equals the number taken from the supply, and the refill stops add up to it. It's logged a stretch at a time, and counting a stretch's dominoes is only tested.
- Whatever time it's asked for, the spacing puts each domino 14 to 38 mm along the track from the one before. Standing them at those places is only tested, and so is that they always fell each other, even on the tightest bend.
- A finale is judged to be together just when all of its marks fell, within the tolerance of each other. Keeping and looking up the times of their falls is only tested.
- Outside the pattern of cells that a domino blocks, the cart's center is at least 63 mm from the domino's, which is its own radius and a domino's.

## What's checked on every run

- Before anything is printed, the cart's whole itinerary is gone through on a grid of its own. The program panics if a line that it rolls along has a cell that's blocked by a wall, or by a domino that it has laid by then. That this check misses no such cell is only tested, and so is that the planner's routes never set it off.
- No two dominoes overlap, and none stands in a wall. Otherwise the drawing is refused. That those in single file can skip the check for overlaps is only tested.

## What's only tested

Everything else. That includes that a domino falls only if it was laid, and is a start or was struck by one that fell before it. It also includes that each domino is either laid once or reported as out of reach, and that balancing makes finales coincide.

The frames and the report are compared with the plain version's, on the examples and on generated drawings. The contacts, the tracks, the spacing, the schedule, the grid, the routes and the toppling are each compared with a plain version too.
