const room = "floor 900 800\ndepot 70,80\n"

test "reads every part of the format" {
  drawing = parse("""
    # A fork.
    floor 900 800
    depot 70,80
    hopper 5
    supply 60   # all that's in the box
    tolerance 3

    start stem 1,2 3,4 *bang
      5,6
    branch tip from stem 7,8 *bang
    park 90,100
    """)
  stem = Branch {
    name: "stem",
    line: 8,
    parent: none,
    children: [1],
    points: [Point(10, 20), Point(30, 40), Point(50, 60)],
    marks: [Mark { point: 1, finale: 0 }],
  }

  tip = Branch {
    name: "tip",
    line: 10,
    parent: 0,
    points: [Point(70, 80)],
    marks: [Mark { point: 0, finale: 0 }],
  }

  expect drawing == Drawing {
    floor: Floor { width: 9000, depth: 8000 },
    depot: Point(700, 800),
    park: Point(900, 1000),
    hopper: 5,
    supply: 60,
    tolerance: 3,
    branches: [stem, tip],
    finales: ["bang"],
  }
}

test "the parking spot, the hopper, the supply and the tolerance are optional" {
  drawing = parse("{room}start a 1,1 2,2")
  expect (drawing.park, drawing.hopper, drawing.supply, drawing.tolerance) == (none, 200, none, 10)
}

fn complaint(text: Str) -> Text {
  _ = parse(text) catch e { return e.message }
  "accepted"
}

test complaint {
  ""                => "the drawing has no floor"
  "floor 1 1"       => "the drawing has no depot"
  "floor 1"         => "line 1: expected floor WIDTH DEPTH"
  "floor 0 1"       => `line 1: expected a whole number from 1 up, but found "0"`
  "floor 1 1000001" => "line 1: 1000001 mm is more than a kilometer"
  "hopper 0"        => `line 1: expected a whole number from 1 up, but found "0"`
  "depot 5"         => `line 1: expected a point X,Y, but found "5"`
  "depot 5,-1"      => `line 1: expected a whole number from 0 up, but found "-1"`
  "1,1"             => "line 1: these points have no start or branch"
  "wall"            => "line 1: expected floor, depot, park, hopper, supply, tolerance, start or branch"
}

fn complaint_in_room(text: Str) -> Text { complaint("{room}{text}") }

test complaint_in_room {
  ""                                 => "the drawing has no start"
  "depot 1,1"                        => "line 3: depot is given twice"
  "start a 1,1"                      => "line 3: a needs at least two points"
  "start a 1,1 1,1"                  => "line 3: 1,1 comes twice in a row"
  "start a 1,1 901,1"                => "line 3: a leaves the floor at 901,1"
  "start a *x 1,1"                   => "line 3: *x has to follow a point"
  "start a 1,1 2,2 *x *y"            => "line 3: *y has to follow a point"
  "start a 1,1 2,2 *x"               => "only one place is marked *x"
  "start a\nstart a"                 => "line 4: a is drawn twice"
  "branch b from b 1,1"              => "line 3: nothing above is called b"
  "start a 1,1 2,2\nbranch b from a" => "line 4: b needs at least one point"
}

expect complaint("start 1,1")
  == `line 1: expected a name of letters, digits, - and _, but found "1,1"`

expect complaint("start a\nbranch b from a\nbranch c from a\nbranch d from a")
  == "line 4: a already forks in two"

test "a line that continues a run can begin with a mark" {
  drawing = parse("{room}start a 1,1 2,2 *x 3,3\n  *x 4,4")
  expect drawing.branches[0].marks == [Mark { point: 1, finale: 0 }, Mark { point: 2, finale: 0 }]
}

test "where a run's lines are broken makes no difference" (places: List<(u8, Bool, Bool, Bool)>) {
  var whole = "{room}start a", broken = "{room}start a"
  for at, (y, is_marked, breaks_before, breaks_after) in places {
    mark = if is_marked { "*x" } else { "" }
    whole.add(" {at % 900},{y} {mark}")
    broken.add(if breaks_before { "\n" } else { " " })
    broken.add("{at % 900},{y}{if breaks_after { "\n" } else { " " }}{mark}")
  }

  expect complaint(broken) == complaint(whole)
  if complaint(whole) == "accepted" { expect parse(broken) == parse(whole) }
}

test "a point takes a wait and a mark in either order, and a line can begin with a wait" {
  drawing = parse("""
    {room}start a 1,1 wait 0 2,2 *x wait 60000 3,3 wait 5..9 *x 4,4
      wait 7..7 5,5
    """)
  expect drawing.branches[0].points.size == 5
  expect drawing.branches[0].marks == [Mark { point: 1, finale: 0 }, Mark { point: 2, finale: 0 }]
  expect drawing.branches[0].waits == [
    Wait { point: 0, least: 0, most: 0 },
    Wait { point: 1, least: 60_000, most: 60_000 },
    Wait { point: 2, least: 5, most: 9 },
    Wait { point: 3, least: 7, most: 7 },
  ]
}

test "a run or a finale can be called wait" {
  drawing = parse("{room}start wait 1,1 2,2 *wait\nbranch b from wait 3,3 *wait wait 4")
  expect drawing.branches.map(branch => branch.waits.size) == [0, 1]
}

test complaint_in_room {
  "wait 5"                                       => "line 3: these points have no start or branch"
  "start a wait 5 1,1 2,2"                       => "line 3: wait has to follow a point"
  "start a 1,1 2,2\nbranch b from a\nwait 5 3,3" => "line 5: wait has to follow a point"
  "start a 1,1 2,2 wait 5 *x\nwait 5"            => "line 4: 2,2 already has a wait"
  "start a 1,1 2,2 *x wait 5 *y"                 => "line 3: *y has to follow a point"
  "start a 1,1 2,2 wait\n5"                      => "line 3: expected wait MS or wait MS..MS"
  "start a 1,1 2,2 wait 6..5"                    => "line 3: wait 6..5 runs backward"
}

test "a wait's time is whole milliseconds, up to a minute" {
  time = each(
    "-1",
    "60001",
    "1.5",
    "2,2",
    "*x",
    "wait",
    "..",
    "5..",
    "..5",
    "1..2..3",
    "1...3",
    "0..60001",
    "-1..5",
  )
  expect complaint_in_room("start a 1,1 wait {time} 3,3")
    == "line 3: expected a wait of whole ms from 0 to 60000, but found \"{time}\""
}

test "park can come first, or between the lines of a run" {
  drawing = parse(each("park 5,6\n{room}start a 1,1 2,2", "{room}start a 1,1\npark 5,6\n2,2"))
  expect drawing.park == Point(50, 60) and drawing.branches[0].points.size == 2
}

test complaint_in_room {
  "park"               => "line 3: expected park X,Y"
  "park 1,1 2,2"       => "line 3: expected park X,Y"
  "park 5"             => `line 3: expected a point X,Y, but found "5"`
  "park 5,-1"          => `line 3: expected a whole number from 0 up, but found "-1"`
  "park 1,1\npark 1,1" => "line 4: park is given twice"
}
