// Does the four long jobs of a show side by side: checking that the dominoes have room, choosing
// their order, planning the trips and toppling. The outcome is that of doing them in turn.
import bitset { BitSet }
import parallel
import ./collisions { check_room }
import ./drawing { Drawing, Mistake }
import ./layout { Layout }
import ./picker { Pick, Picker }
import ./planner { Plan, Planner }
import ./survey { Survey }
import ./topple { Scene, Toppling }

// The picker hands over its picks in batches of about this many dominoes.
const batch_size = 1 << 12

// Fewer dominoes than this aren't worth a second thread.
const few_dominoes = 1 << 12

// Returns the plan, and the toppling of all that it would lay if the picker gave up on nothing.
pub fn work(drawn: Drawing, arranged: Layout) -> (Plan, Toppling) {
  (field, walls) = (arranged.field, Survey(drawn.floor, arranged.field.dominoes, arranged.runs))

  // This refuses the drawing, before a grid is given a domino that's off the floor.
  if walls.has_collision { check_room(arranged, drawn) }

  agenda = parallel.work_through(
    Agenda { batch_size },
    at_once: if field.dominoes.count() < few_dominoes { 1 } else { 3 },
    next: (edit agenda) => agenda.next_job(),
    run: (take job) => run(job, drawn, arranged, walls) catch e { :refused(e) },
    finish: (edit agenda, take outcome) => agenda.finish(outcome),
  )

  agenda.results()
}

type Job =
  | check
  | set_up_picker
  | set_up_planner
  | pick(Picker, count: Int)
  | follow(Planner, List<Pick>)
  | topple(in_single_file: BitSet)

type Outcome =
  | refused(Mistake)
  | has_no_room(Mistake)
  | checked(in_single_file: BitSet)
  | picked(Picker, List<Pick>)
  | followed(Planner)
  | toppled(Toppling)

fn run(take job: Job, drawn: Drawing, arranged: Layout, walls: Survey) -> Outcome {
  field = arranged.field
  match take job {
    :check => Outcome.checked(check_room(arranged, drawn)) catch e { :has_no_room(e) }
    :set_up_picker => :picked(Picker(drawn, arranged, walls), [])
    :set_up_planner => :followed(Planner(drawn, field, walls))
    :pick(taken, count) => {
      var chooser = taken
      picks = chooser.go_on(field.dominoes, count)
      :picked(chooser, picks)
    }
    :follow(taken, picks) => {
      var follower = taken
      for pick in picks { follower.follow(pick) }
      :followed(follower)
    }
    :topple(in_single_file) => {
      laid = survey.ids_in(walls.within)
      :toppled(topple.topple(Scene {
        field,
        in_single_file,
        laid,
        starts: arranged.starts,
        waits: arranged.waits,
      }))
    }
  }
}

// The picker and the planner are here once they're set up, unless they're out on a job.
type Agenda {
  batch_size: Int,
  waiting: List<Job> = [:set_up_planner, :set_up_picker, :check],  // The last goes first.
  is_checked: Bool = false,
  refusal: Mistake? = none,
  picker: Picker? = none,
  picks: List<Pick> = [],
  planner: Planner? = none,
  toppled: Toppling? = none,
}

fn Agenda.next_job(edit self) -> Job? {
  if @refusal is not none { return none }
  if @waiting.pop() is some(job) { return job }

  // Runs that cross can keep a stuck picker busy for long, so it waits to hear that none do.
  if @picker is some(chooser) and (@is_checked or not chooser.is_stuck) {
    return :pick(try @picker.take(), @batch_size)
  }

  if @picks.is_empty() { return none }
  :follow(try @planner.take(), @picks.take())
}

fn Agenda.finish(edit self, take outcome: Outcome) {
  match take outcome {
    // Of two mistakes, the one that the check finds is reported.
    :refused(mistake) => @refusal = @refusal else mistake
    :has_no_room(mistake) => @refusal = mistake
    :checked(in_single_file) => {
      @is_checked = true
      @waiting.insert(0, :topple(in_single_file))
    }
    :picked(chooser, picks) => {
      if not chooser.is_done() { @picker = chooser }
      @picks.append(picks)
    }
    :followed(follower) => @planner = follower
    :toppled(toppled) => @toppled = toppled
  }
}

fn Agenda.results(take self) -> (Plan, Toppling) {
  if @refusal is some(mistake) { fail mistake }
  (some(planned), some(toppled)) = (@planner.take(), @toppled.take()) else {
    panic("every job has been done")
  }

  (planned.finish(), toppled)
}
