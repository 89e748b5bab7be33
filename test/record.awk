# Prints a drawing for a record attempt: about 900,000 dominoes in about 5,000 runs.
BEGIN {
  print "floor 100000 70000\ndepot 300,300"

  # A tree that forks in two nine times, with a finale at each level.
  print "start tree0_0 1000,35000 2000,35000"
  x = 2000
  for (level = 1; level <= 9; level++) {
    gap = 66560 / 2 ^ level
    x += 1250 + int(gap / 8)
    for (i = 0; i < 2 ^ level; i++) {
      y = 1720 + gap * (i + 0.5)
      printf "branch tree%d_%d from tree%d_%d %d,%d %d,%d *level%d\n",
        level, i, level - 1, int(i / 2), x - 800, y, x, y, level
    }
  }

  # Two fields of 1,000 lanes, with a finale at each one's far end.
  for (field = 0; field < 2; field++) {
    for (i = 0; i < 1000; i++) {
      x = 34000 + 6500 * field
      y = 1000 + 40 * i
      printf "start lane%d_%d %d,%d %d,%d *field%d\n", field, i, x, y, x + 4800 + i * 37 % 400, y, field
    }
  }

  # 20 spirals of 20 turns.
  for (i = 0; i < 20; i++) {
    printf "start spiral%d", i
    for (angle = 0; angle < 40 * 3.14159265; angle += 100 / radius) {
      radius = 150 + 200 * angle / 6.2831853
      printf " %d,%d", 53000 + 9500 * (i % 5) + radius * cos(angle),
        5500 + 9500 * int(i / 5) + radius * sin(angle)
    }
    print ""
  }

  # 625 forks, each with a finale of its own.
  for (i = 0; i < 625; i++) {
    x = 35000 + 2500 * (i % 25)
    y = 43000 + 1050 * int(i / 25)
    printf "start stem%d %d,%d %d,%d\n", i, x + 300, y, x + 600, y
    printf "branch up%d from stem%d %d,%d %d,%d *fork%d\n", i, i, x + 1000, y - 250, x + 1800, y - 250, i
    printf "branch down%d from stem%d %d,%d %d,%d *fork%d\n", i, i, x + 1000, y + 250, x + 1900 + i * 53 % 250, y + 250, i
  }
}
