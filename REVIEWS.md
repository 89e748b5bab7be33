# Reviews

Bugs 1 to 4 and 7 below have since been mended, and 6 went with 3. Bug 5 and the points for the owner stay as they were.

## 2027-01-09, of b38e884

Three bugs, none of which loses data or misreports what fell. Unless a drawing gives its own, it begins with `floor 4000 2000` and `depot 100,100`.

### Bugs, worst first

**1. Two long runs miss the default tolerance, though spacing could join them.**

    start a 500,500 2500,500 wait 100 2549,500 *x
    start b 500,1000 2500,1000 wait 100 2533,1000 wait 100 2555,1000 *x

- Right: `*x` is together, with exit 0, by rule 5 of NOTES.md. None of its limits applies: the runs are 2 m long and nearly equal, with two marks and the default tolerance. The program itself can make both marks fall at 2.110 s. To see that, rename b's mark `*y`, and add `start c 500,1500 wait 2106 514,1500 *x` and `start d 500,1800 wait 2094 514,1800 *y`.
- Seen: `APART by 12 ms` (2.145 and 2.157 s), with exit 1. So were 605 of 80,000 such pairs, by 11 or 12 ms, where each run had one or two fixed timers near its end.
- It needs no timer. This is also `APART by 12 ms`:

      start a 500,500 2500,500
      branch a2 from a 2557,500 *x
      start b 500,1000 2500,1000
      branch b2 from b 2562,1000
      branch b3 from b2 2602,1000 *x

**2. The first finale is given up for a later one.**

    start a 500,500 1470,500 *x 2780,500 *y
    start b 500,1000 1430,1000 wait 0 1460,1000 *x 2190,1000 *y

- Right: `*x` is together. NOTES.md says that if finales conflict, the one that's marked first wins, and gives up no more than the tolerance. Without the two `*y` marks, it's `together, within 6 ms`.
- Seen: `*x` is `APART by 16 ms`, and `*y` is `together, within 10 ms`, with exit 1. It happened in 17 of 80,000 such drawings.

**3. A large spiral takes over a minute, where a third of a second would do.** This one has 1,009,737 dominoes, about as many as test/record.awk:

    awk 'BEGIN {
      print "floor 92000 92000\ndepot 200,200\nhopper 60"
      printf "start s"
      for (a = 0; a < 150 * 6.2832; a += 150 / r) {
        r = 200 + 300 * a / 6.2832
        printf " %d,%d", 46000 + r * cos(a), 46000 + r * sin(a)
      }
      print ""
    }' | tmp/dominocart

- Right: about a second. With `depot 91800,200`, the same spiral takes 0.35 s, and README.md warns of no such cost.
- Seen: 81 s on four cores, or 28 s with the default hopper. With 100 turns, those are 18 s and 6 s.

### For the owner to decide

All but the first are gaps that README.md or NOTES.md names. Each was tried, and could hurt a user.

- **Should the cart choose which end of a spiral to lay first by how far it has to drive?** In bug 3 it lays from the outside in, so each refill goes through all the coils. It drives 355,049 km, against 3,215 km from the other depot. With only 10 turns and the default hopper, it's 2,690 m in 1:52, against 491 m in 0:36.
- **Should a run that falls into another be a flaw?** With `start a 500,500 wait 3000 2500,500` and `start b 1000,1000 1500,535`, a's end falls at 1.665 s, before its timer lets go. The exit code is 0, and only the times show it. The two branches of a narrow fork can do that too. Here, on `floor 4000 4000`, b1 fells b0 beyond its timer, and b0 arrives at 0.663 s:

      start s 2000,2000 2195,1952 2217,1952
      branch b0 from s 2307,1941 wait 9000 2670,1891
      branch b1 from s 2316,1965 2699,2076

- **Should a parking spot that's shut off refuse the whole drawing?** `park 3800,100` with `start a 2000,60 2000,1940` gives exit 2 and no report. It's an open question in NOTES.md.
- **Should a blocked stretch be left out whole?** On `floor 10000 300` with `depot 100,150`, draw `start a 500,100 1000,100 1500,20 9500,20` and `start b 500,200 1000,200 1500,280 9500,280`. All 426 dominoes of a are reported as out of reach, and nothing says that the trouble is in its first meter. If a begins at 1500,20, everything is laid.
- **Should uneven spacings be searched?** Straight runs of 1,500 and 2,740 mm are `APART by 50 ms`, which is within the 2% that NOTES.md says an uneven spacing could gain.
- **Should `--svg` remove an earlier film's frames?** After `--frames 5`, a run with `--frames 2` leaves frames 5 to 10 of the old drawing, so a film made from the folder mixes the two.
- **Is the time for many ranged timers acceptable?** 20,000 along one run take 20 s, as README.md says.

### Tried, with nothing else found

- 100,000 random trees with forks, marks and timers, and 8,000 crowded floors with four parking spots each. None panicked or hung, and parking changed only the cart's line.
- 150,000 timers on tight bends and at forks, of which a third were usable. The fall got past one only by way of the fork's other branch, as above.
- Several hundred thousand finales on straight, bent and wavy runs, with up to five marks, at the default tolerance and at 0.
- Drawings of up to a million dominoes: nested rings, lanes from wall to wall, spirals, serpentines, a chain of 19,000 branches, a finale of 40,000 marks and a hopper of 1.
- The largest numbers, an exact supply and one too few, and parking at the walls and a millimeter from the depot.
- CRLF, a byte order mark, text that isn't UTF-8, an empty file, the same drawing twice, links, pipes, the program's own output as input, and odd `--svg` folders.

## 2027-01-09, of cfaa454

A second look at the same code, where the first didn't look. Four more bugs, none of which loses data or misreports what fell. Unless a drawing gives its own, it begins with `floor 4000 2000` and `depot 100,100`.

### Bugs, worst first

**4. A finale on a long wavy run is APART, or together, by which run is written first.**

    awk 'BEGIN {
      print "floor 7000 2000\ndepot 100,100\nstart a 500,1500 6340,1500 *x\nstart b"
      for (i = 0; i <= 40; i++) print 500 + 100 * i "," 500 + 100 * (i % 2)
      print "*x"
    }' | tmp/dominocart

- Right: `*x` is together, with exit 0, by rule 5 of NOTES.md. With a's line moved to the end, the program has both fall at 4.538 s. Unlike bug 1, this has no timer, branch or short stretch. Nor is it near a limit, since b can take from 2.07 to 5.02 s.
- Seen: `APART by 26 ms` (4.564 and 4.538 s), with exit 1. So were 3% of 15,000 such pairs, by up to 37 ms, with 40 to 120 corners that were 100 to 300 mm apart each way.

**5. A maze of 75,000 dominoes takes ten minutes.** This is a Hilbert curve, 16 m on a side:

    awk -v n=128 -v gap=125 'BEGIN {
      print "floor 22000 22000\ndepot 200,200\nstart h"
      for (d = 0; d < n * n; d++) {
        x = y = 0; t = d
        for (s = 1; s < n; s *= 2) {
          q = t % 4; t = int(t / 4); u = x
          if (q == 0) { x = y; y = u }
          else if (q == 3) { x = 2 * s - 1 - y; y = s - 1 - u }
          else { y += s; if (q == 2) x += s }
        }
        print 500 + gap * x "," 500 + gap * y
      }
    }' | tmp/dominocart

- Right: the same report, in seconds. With `gap=160` it has 100,934 dominoes and takes 0.3 s, and README.md warns of no such cost.
- Seen: about 10 minutes, with nothing printed until the end. With `n=64` it lays 18,705 in 27 s, and with `n=32`, 4,701 in 1 s. Each reports many short stretches as out of reach, 475 of them for `n=64`.

**6. A floor of scrolls takes 45 s, where a second would do.** Each run curls around both of its own ends, and all 1,009,400 dominoes are laid:

    awk 'BEGIN {
      print "floor 92000 92000\ndepot 200,200"
      n = split("300 250 300 130 130 130 130 370 420 370 420 0 0 0 0 500 1000 500" \
        " 1000 0 580 0 580 370 870 370 870 130 700 130 700 250", p)
      for (i = 0; i < 4900; i++) {
        print "start c" i
        for (k = 1; k < n; k += 2)
          print 500 + 1300 * int(i / 70) + p[k] "," 500 + 1300 * (i % 70) + p[k + 1]
      }
    }' | tmp/dominocart

- Right: about a second. If each run stops at `1000 0`, so that it has one curl, its 720,300 dominoes take 0.6 s.
- Seen: 45 s for these 4,900 scrolls, 4 s for 1,600, and 0.5 s for 400.

**7. The terminal's frames draw diagonal dominoes a quarter turn off.**

    start a 500,500 1500,500 2500,1500 2500,1900

- Right: `/` on the part that goes down to the right. A domino stands across its run, as the same frame has it on the other parts (`|` going right, and `=` going down), and as `--svg` draws it on this one.
- Seen: `\`, along the run. A run that goes up to the right likewise gets `/` for `\`. Only the picture is wrong.

### For the owner to decide

- **Should a finale that can never fall still win over a later one?** Here b's start is out of reach, so `*x` is INCOMPLETE. But a is slowed for it, and `*y` is `APART by 260 ms`. Without the `*x` marks, `*y` is within 0 ms. The report doesn't show that the second flaw comes from the first.

      start a 500,500 1500,500 *x 1600,500 *y
      start b 30,1970 1700,1970 *x
      start c 500,1000 1300,1000 *y

- **Should the cart be kept out of the way of the fall?** With `park 1580,500` and `start a 500,500 1500,500`, the last domino falls as far as 1552, and the cart's body begins at 1530. The exit code is 0.
- **Should a branch be able to repeat its parent's last point?** After `start a 500,500 1500,500`, the line `branch b from a 1500,500 2000,500` is refused as `b turns too sharply at 1624,500`, a point that isn't in the drawing.
- **Should frames' names sort in order past 9,999?** With `--frames 5001 --svg`, frame-10000.svg sorts between frame-1000.svg and frame-1001.svg.

### Tried, with nothing else found

- 60,000 tight mazes with timers, small hoppers and parking, and 60,000 runs and forks in the floor's corners, most of which were refused. None panicked or hung. In each report, the loads and the laying order added up to what was laid, as did what fell and what was left standing.
- Rule 7 on 3,141 mazes with something out of reach, against a separate model of the grid that read the SVG frames. No reported stretch could clearly have been laid. In 69, the frames' rounding left it too close to call.
- Sunbursts, H-trees with a finale of 8,192 marks, close wavy lanes, lanes that fill the floor, 40,000 short runs, 10,000 small rings, and wavy runs of up to 2.7 million dominoes. Each took 3 s or less.
- `--size` from 1 to 65535, and that the SVG frames are well-formed.
