# dominocart

dominocart is a command for planning a domino show. You draw branching runs, and mark the places that should fall at the same moment, which make a *finale*. The tool spaces the dominoes so that they do. It finds an order in which a simulated cart can lay them without crossing its own work, and then it topples them to check.

## Running it

This drawing is examples/fork.txt. Its numbers are millimeters, and the two places that are marked `*bang` should fall together.

    # One run forks in two. The lower branch is much longer, but both end at the same moment.
    floor 2400 1200
    depot 150,150
    hopper 60

    start stem 200,600 800,600
    branch upper from stem 1100,300 1900,300 *bang
    branch lower from stem 1100,1000 2000,1000 2200,700 *bang

Build the tool in this folder, and give it the drawing:

    stet build -o tmp/dominocart
    tmp/dominocart examples/fork.txt --frames 1 --size 48

It prints a frame of the laying, a frame of the toppling, and a report:

    Laying, 0:01:15: 181 standing
    ##################################################
    #                                                #
    #   D                                            #
    #                                                #
    #                    \\\||||||||||||||||         #
    #                   \\                           #
    #    @           |\\\                            #
    #    |||||||||||||//                             #
    #                  //                      \\\   #
    #                    //                   \\     #
    #                     //|||          ||\\\       #
    #                          ||||||||||            #
    #                                                #
    ##################################################

    Toppling, 1.894 s: 0 standing
    ##################################################
    #                                                #
    #   D                                            #
    #                                                #
    #                    ________________***         #
    #                   __                           #
    #                ____                            #
    #    _______________                             #
    #                  __                      ***   #
    #                    __                   __     #
    #                     _____          _____       #
    #                          __________            #
    #                                                #
    ##################################################

    Laying order
      0:00:01  upper  45 dominoes from 824,586 to 1900,300
      0:00:23  lower  106 dominoes from 2200,700 to 824,614
      0:01:07  stem   30 dominoes from 800,600 to 200,600

    Refill stops
      0:00:00  load 1   for upper at 824,586
      0:00:05  load 60  for upper at 848,578
      0:00:31  load 60  for lower at 2032,919
      0:00:55  load 60  for lower at 1113,941

    Arrival times
      stem at 800,600    0.586 s
      upper at 1900,300  1.894 s
      lower at 2200,700  1.894 s

    Finales
      *bang                together, within 0 ms
        upper at 1900,300  1.894 s
        lower at 2200,700  1.894 s

    Took 181 dominoes from the supply, and laid 181.
    The cart drove 16 m in 0:01:16.
    181 fell in 1.985 s, with at most 13 in motion at once.

The short upper branch got wide gaps, and the long lower one got narrow gaps, so both end at 1.894 seconds. The times in the laying order and the refill stops are the cart's, in hours, minutes and seconds. The others count from the first push.

In a frame, `.` is a planned domino, `*` is a falling one and `_` is a fallen one. A standing one is drawn across its run, as `|`, `/`, `=` or `\`. `@` is the cart, and `D` is the depot.

- With no file, the tool reads standard input.
- `--frames N` draws N frames of the laying and N of the toppling. The default is 2, and 0 gives just the report.
- `--size N` draws the floor's longer side N characters wide. The default is 72.
- `--svg FOLDER` saves the frames as pictures, and doesn't print them. For a larger show, try `tmp/dominocart examples/garden.txt --frames 20 --svg tmp/film`.

The tool exits with 0 if everything was laid and fell and every finale coincided. It exits with 1 if the report names a flaw, with 2 if the drawing can't be used, and with 3 if output was lost.

## Writing a drawing

A drawing has to give a floor, a depot and at least one start. The other settings are optional.

    floor 2400 1200   # millimeters, with 0,0 at the top left
    depot 150,150     # where the cart starts and refills
    park 2250,150     # where it ends (the depot by default)
    hopper 60         # how many it carries (200 by default)
    supply 500        # how many there are (no limit by default)
    tolerance 5       # how many ms a finale may be spread over (10 by default)

    start stem 200,600 800,600
    branch upper from stem 1100,300 1900,300 *bang
    branch lower from stem 1100,1000 2000,1000
      2200,700 *bang

- A `start` is a run that's pushed by hand. All of them are pushed at once.
- A `branch` carries on from the end of a run above it. Two from the same run make a fork.
- `*name` marks the point before it, at the end of a run or along it. Marks of one name are a finale.
- `wait 400` or `wait 0..5000` puts a timer at the point before it.
- A line of just points, marks and waits continues the run above.
- Corners are rounded for you.

Closer dominoes fall faster: a meter takes from 0.7 to 1.25 seconds. That's how spacing balances one branch against another. Where it isn't enough, add a timer.

## Timers

A timer is a catch that holds one domino. When that's first pushed or struck, it stands for its wait, and then falls the way that it was first pushed. The fall can't reach over it, though another run can still fall into those beyond. It takes no floor space, and nothing from the supply.

    start stem 300,1000 wait 400 900,1000
    branch near from stem 1200,700 1500,700 wait 0..3000 *bang
    branch far from stem 1200,1300 3700,1300 *bang

- `wait 400` holds the domino for 400 ms. On a start's first point, as here, that makes a late start.
- `wait 0..3000` leaves the setting to the tool. Times are whole ms from 0 to 60000.
- A point may have a mark and a wait, in either order. Its time is when it's let go.

The tool uses the waits as well as the spacing to bring the finales together. A pause looks like a failure, so it then makes each wait as short as it can without widening a finale. It takes the last in the drawing first, so one timer before a fork does the work of two after it, and one that isn't needed gets the least of its range. If the ranges aren't enough, the finale is APART, and as close as it can be.

The drawing above is examples/timers.txt, and its report has the settings:

    Timers
      stem at 300,1000  waits 400 ms   lets go at 0.400 s
      near at 1500,700  waits 1169 ms  lets go at 3.007 s

One that's never pushed or struck, or whose domino wasn't laid, ends with `never lets go`.

## Parking

`park X,Y` gets the cart out of the shot. After its last domino, it drives around the runs to that spot, without calling at the depot, and stays there. With nothing to lay, it drives there from the depot. Its line in the report counts that drive in place of the drive home, and nothing else in the report or the frames changes:

    The cart drove 8 m in 0:00:27, and parked at 5900,200.

The spot may be the depot itself. Like the depot, it's refused if it's too close to a wall or a path. It's also refused if the finished runs shut it off from the depot, as when it's inside a ring.

## Limits

### Drawings
- A floor is at most a kilometer on a side.
- Runs can't cross, a run forks into at most two branches, and a bend has a radius of at least 60 mm.
- A branch's first point can't be its parent's last. That's refused as too sharp a turn.
- A run can fall into another that's near it. That isn't refused, and the report gives the times that result, and what's left standing.

### Finales
- Spacing alone can balance a branch against one that's up to about 1.75 times as long.
- Uneven spacings aren't searched. So a finale may be reported as apart though some spacing would do, if it's within about 2% of that limit or its stretches are very short. Rule 5 in NOTES.md says when.
- A later mark on the way to the first finale can part that finale, if its runs are shorter than about 1.5 m or there are many such marks. Rule 12 in NOTES.md says why.
- A finale that can never fall, as when one of its starts is out of reach, still wins over a later one. The report doesn't show that the later one is apart for that reason.

### The cart
- The cart may refuse to come within 86 mm of a domino's center, since its grid rounds toward safety.
- Its routes are short, but not always the shortest.
- A stretch that blocks another is left out whole, so the cart doesn't always lay the most dominoes that it could.
- The laying isn't reordered to keep the way to the parking spot open.
- The cart may be parked where a domino falls onto it. That isn't refused or reported.

### Pictures
- `--svg` replaces frames of the same name, and leaves the folder's other files alone, even the later frames of an earlier film. Past frame 9,999, the names no longer sort in order.

### Speed
Most drawings are quick. `awk -f test/record.awk` prints one of 916,555 dominoes, which takes about 0.13 seconds and 29 MB on four cores, or 0.33 seconds and 25 MB on one. How long a timer waits costs nothing. These kinds of drawing are slow:

- A maze whose lanes are too tight for the cart is slow. One of 18,705 dominoes took about 40 seconds.
- Finales that follow one another along the same runs take time as the square of their number. 2,000 of them take about 1.5 seconds.
- Ranged timers on the way to a finale also take time as the square of their number. Along one run, 5,000 take about 1 second, and 20,000 take about 20 seconds.
- If short stretches part a finale, the search to make up for them takes about 1 second for 20,000 such stretches. With 90,000 and no tolerance, it may give up after about 5 seconds, and the finale then stays apart.

## What's proved

The compiler proves these rules for every drawing. They're about the dominoes as the tool placed them, and what the cart and the toppling then did. The steps before and after are only tested: reading the drawing, not refusing a good one, placing the dominoes along it with the right ones as starts, timers and marks, and writing the report and the frames.

- **The number laid equals the number taken.** The cart sets down as many dominoes as it took from the supply, and ends each trip with an empty hopper. The refill stops add up to that number, and it's no more than the supply has. The laying order has just those dominoes, in the order that they were set down.
- **The cart's distance counts every line that it rolls along,** including those to the parking spot. Measuring one line is only tested, and so is the cart's time.
- **A finale is judged to be together just when all of its marks fell within the tolerance of each other.** The spread that's printed beside it is only tested. A show is judged flawless just when nothing is reported as out of reach, every domino fell and every finale was together.
- **Along a run, each domino's place is 14 to 38 mm past the one before,** whatever time the spacing aims for. That leaves out the step from a run to its branch. That each domino fells the next, even on the tightest bend, is only tested.

Three more are about the toppling. What they call a strike comes from the dominoes' geometry and the tipping model, which say whether one reaches another, when, and which way it pushes. Those are only tested, and so is that no domino can reach one whose center is 67 mm or more from its own.

- **A domino falls only when it's started or struck,** and only if the cart set it down. A start falls at once, and any other falls at the very millisecond of a strike, away from the push. A timer's domino falls exactly its wait later.
- **What's started or struck does fall,** at the first push or strike, or at a timer its wait after that, unless the next rule shields it. This is proved for the starts, and for a domino that falls forward onto the next ones of its own run. That every strike on another run is noticed, as at a fork or where two runs pass close, is only tested.
- **A falling domino that reaches a timer's domino fells nothing farther off.**

## What's checked on every run

These checks come before anything is printed. The program panics if one of the first four fails, and each of those is proved to be enough for its rule. That no drawing makes one fail is only tested.

- **The cart never crosses a standing domino.** Wherever it rolls, even to the parking spot, its center is at least 63 mm from the center of each domino that it has laid or is laying. That's its own radius and a domino's, and it holds at every point, to a tenth of a millimeter. The boom isn't counted, since it rides above the dominoes.
- **The cart begins at the depot, and its last move ends on the parking spot,** or at the depot if there's none. Its moves join up without a jump.
- **Each domino is either laid once, or reported once** as out of reach, with its own branch.
- **Each wait that the tool chooses is within its timer's range.** That the range is the one drawn, and that the wait goes to the right domino, is only tested.

The other checks are only tested:

- The program panics if the cart would hit a wall or overfill its hopper.
- A drawing is refused if two dominoes would overlap, or one would stand in a wall.

## What's only tested

Everything else is only tested. That includes that balancing makes finales coincide, and it includes the rules below. Some of their tests compare the program with its *plain version*, which is a slow and simple one that does the same job.

- **What's reported as out of reach really is.** The tests flood the floor, and find that each reported stretch either has no room beside it for the walls, or can't all be laid along with what was. Part of it might be, since a stretch is left out whole.
- **A parking spot that has room is refused just if what was laid shuts it off,** by the same flood. Parking changes nothing but the cart's line, whose time includes the drive to the spot.
- **A spiral is laid from the inside out,** round or square, drawn either way, and whole or cut into branches.
- **The rules hold by plain geometry,** with no grid, on generated trees, forks, close lanes, spirals, nested rings and crowded corridors.
- **The fall never slips past a timer along its run.** On the tightest bends and at forks, each domino falls just its wait after the one before it strikes it. The other branch of a narrow fork can still fell those beyond the timer.
- **The frames and the report are the plain version's,** on the examples, on those generated drawings with and without timers or a parking spot, and on six generated ones of over 65,000 dominoes. The contacts, the tracks, the spacing, the schedule, the grid, the routes and the toppling are each compared with a plain version too.
- **No other schedule has more of the earlier finales together,** or has them closer, or as close with shorter waits. The tests compare it with every schedule of small shows. The spacing can fall short of the schedule, and so part a finale. The limits above say where.
- **A lone finale falls together, in any order of its runs.** The tests topple generated runs, straight and wavy, that end in timers and short branches, some with no tolerance and some at the limit of what spacing can do. The search that makes up for short stretches is compared with every choice of times in small shows.
- **Later finales don't part a first one that's together by itself,** whether they come after it or on the way to it. The limits above have the one exception.
- **Sharing the work changes nothing.** The tests hand out the crew's jobs in small batches that end in any order, and test/threads.sh runs generated drawings through the built program on 1, 2, 3 and 8 cores.

## How it works

| Step | In src/ |
|-|-|
| Read the drawing, trace its tracks, and cut them into legs at the marks and timers | drawing, tracing, track, course |
| Choose when each leg should end, set the timers, and space the dominoes to match | balancing, timing, fitting, pacing, spacing |
| Place the dominoes, and check that they have room | layout, collisions |
| Index the dominoes, and pick out those in single file, which need no search for neighbors | dominoes, field, single_file |
| Order the work by picking the finished layout up, over a grid with a bit for each square centimeter | survey, spirals, picker, pending, route, grid, bitmap, cells |
| Cut that into trips from the depot, reverse them, and find a way to the parking spot | planner, trail, shade, itinerary |
| Drive the cart, and check that it touches nothing | cart, inspection, steps, stamps, segment |
| Check that each domino was laid once or reported | audit |
| Topple by geometry alone, with work only for the dominoes in motion | topple, falls, tipping, domino |
| Share the work among the cores | crew, sharing |
| Judge and present the result | show, report, frames, text_picture, svg_picture |

The comments at the top of src/balancing.stet and src/picker.stet list what each tries, and in what order. The fall is timed in *ticks* of 1 ms, and the cart in *beats* of 10 ms. The output is the same on any number of cores.

src/moves.stet spells out what the cart does, for the claims, and src/proofs/ has the longer proofs. Neither is built into the program.

src/plain/ has the plain version of the program. It's only for the tests, and is the easier one to read, but it takes 7 seconds and 102 MB for the drawing that test/record.awk prints. To change what the program does, change both.

A module's tests are beside it, those of the whole command are in src/command/, and the scripts in test/ run the built program. `stet prove --thorough` checks the proofs, and `stet test --thorough --scripts` runs all the tests.
