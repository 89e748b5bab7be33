import ./cart
import ./crew
import ./layout
import ./orders { ids_of }

// Plans a drawing, has the cart follow the plan, and returns each branch's count of dominoes that
// were left out.
fn left_out(text: Str) -> List<Int> {
  drawn = drawing.parse(text)
  arranged = layout.arrange(drawn)
  planned = crew.work(drawn, arranged).0
  done = cart.run(drawn.floor, drawn.hopper, arranged.field.dominoes, planned.itinerary)
  expect done.refills.size == done.laid_count().ceil_div(drawn.hopper)

  var accounted = done.laid.flat_map(laid => ids_of(laid.stretch))
  var counts = List.filled(drawn.branches.size, 0)
  for run in planned.unreachable {
    counts[run.branch] += run.count()
    for id in run.first..=run.last { accounted.push(id) }
  }

  expect accounted.sorted() == List.filled_by(arranged.field.dominoes.count(), id => u32(id))
  counts
}

const room = "floor 2000 2000\ndepot 100,100\n"

test "a fork is laid with a hopper of any size" {
  expect left_out("""
    {room}hopper {each(1, 7, 1000)}
    start stem 300,1000 700,1000
    branch left from stem 1100,700
    branch right from stem 1100,1300
    """)
    == [0, 0, 0]
}

test "lanes with no room between them are laid from the inside out" {
  lanes = [560, 500, 620, 530, 590].map(y => "start lane{y} 500,{y} 1000,{y}\n").join("")
  expect left_out("{room}{lanes}") == [0; 5]
}

test "a run whose ends are both inside it is closed in the middle" {
  expect left_out(
    "{room}start heart 970,900 970,400 400,400 400,1500 1600,1500 1600,400 1030,400 1030,900"
  ) == [0]
}

test "a run that cuts the floor in two doesn't strand what's behind it" {
  expect left_out("{room}start fence 600,60 600,1940\nstart behind 1000,900 1500,900") == [0, 0]
}

test "only the dominoes that are too close to a wall are left out" {
  expect left_out("{room}start tail 1000,500 1000,15") == [2]
}

test "of two runs that block each other in a corridor, the shorter is left out" {
  counts = left_out("""
    floor 2000 290
    depot 100,100
    start long 500,100 1900,100
    start short 1000,190 1300,190
    """)
  expect counts[0] == 0 and counts[1] > 10
}

test "nothing is laid where the cart has no room on either side" {
  counts = left_out("floor 2000 200\ndepot 100,100\nstart only 500,100 514,100")
  expect counts == [2]
}

test "the cart has to fit at the depot" {
  expect left_out("floor 900 900\ndepot 20,99\nstart a 500,500 800,500") fails drawing.Mistake {
    message: "the depot is too close to a wall, or past it",
  }

  expect left_out("{room}start a 150,100 800,100") fails drawing.Mistake {
    message: "the depot is too close to a path",
  }
}
