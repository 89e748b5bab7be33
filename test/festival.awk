# Prints a generated drawing of about 100,000 dominoes, for `-v seed=N`. Every fourth is a corridor
# in which runs block each other.
function below(n) {
  state = state * 16807 % 2147483647
  return state % n
}

function lanes(name, x, y,    gap, lane, near, far) {
  gap = 26 + below(below(2) ? 20 : 150)
  for (lane = 0; lane * gap < 2400 && lane < 40; lane++) {
    near = x - 1200 + below(200)
    far = x + 1200 - below(200)
    printf "start %s_%d %d,%d %d,%d *%s\n",
      name, lane, near, y - 1200 + lane * gap, far, y - 1200 + lane * gap, name
  }
}

function spiral(name, x, y,    gap, angle, radius) {
  gap = 40 + below(200)
  printf "start %s", name
  for (angle = 0; (radius = 150 + gap * angle / 6.2831853) < 1200; angle += 100 / radius) {
    printf " %d,%d", x + radius * cos(angle), y + radius * sin(angle)
  }
  print ""
}

function nest(name, x, y,    half, flip) {
  for (half = 1200; half > 150; half -= 35 + below(150)) {
    flip = below(2) ? half : -half
    printf "start %s_%d %d,%d %d,%d %d,%d %d,%d %d,%d %d,%d\n", name, half, x + flip, y + 30,
      x + flip, y + half, x - flip, y + half, x - flip, y - half, x + flip, y - half, x + flip, y - 30
  }
}

function corridor(    i, x) {
  print "floor 300000 290\ndepot 100,100"
  for (i = 0; i < 90; i++) {
    x = 500 + 3300 * i
    printf "start long%d %d,100 %d,100\n", i, x, x + 1500 + below(500)
    if (below(3) == 0) printf "start beside%d %d,190 %d,190\n", i, x + 400, x + 600 + below(600)
    if (below(3) == 0) printf "start short%d %d,60 %d,60\n", i, x + 2500, x + 2550 + below(100)
  }
}

BEGIN {
  state = 1 + 7919 * seed
  print "hopper " 20 + below(400)
  if (seed % 4 == 0) {
    corridor()
    exit
  }

  print "floor 25000 16000\ndepot " 100 + below(24000) ",100"
  for (i = 0; i < 40; i++) {
    x = 1800 + 3000 * (i % 8)
    y = 1800 + 3000 * int(i / 8)
    kind = below(3)
    if (kind == 0) lanes("lanes" i, x, y)
    else if (kind == 1) spiral("spiral" i, x, y)
    else nest("nest" i, x, y)
  }
}
