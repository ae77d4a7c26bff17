// The navigator's advice. The search proposes the moves, and the rules then play them out.
import ./course_move { CourseMove }
import ./search
import ./voyage { Entry, Move, Voyage }

pub data Step { before: Voyage, move: CourseMove, after: Voyage }

// What the log gains by the step.
pub fn Step.entry(self) -> read Entry { @after.log[@before.log.size] }

pub spec fn Step.is_by_the_rules(self) -> Bool {
  @before.after(@move.as_move()) returns next and identical(next, @after)
}

pub type Course {
  pub readonly steps: List<Step>,
  // How many of the steps have been made. There's always one left.
  pub readonly done: Size = 0,
}
  claim @done < @steps.size
  // **Every step is allowed in its turn,** and leaves what the rules say that it does.
  claim every step in @steps { step.is_by_the_rules() }
  claim every i in 1..@steps.size { identical(@steps[i].before, @steps[i - 1].after) }
  // **The last step crosses the peak,** and no other does.
  claim every i, step in @steps { (step.move is :cross) == (i == @steps.size - 1) }
  claim every step in @steps { step.move.as_move() is not :drop_stopped }
  // **A course never strands you.** From any step of it, it ends just one peak further on.
  claim every step in @steps {
    @steps[@steps.size - 1].after.crossed == step.before.crossed + 1
  }

// Returns none unless the rules allow the moves, and just the last of them is a crossing.
pub fn Course.of(start: Voyage, moves: [CourseMove]) -> Course? {
  claim if result is some(course) {
    course.done == 0 and identical(course.steps[0].before, start)
  }

  if moves.find(:cross) != moves.size - 1 { return none }
  var steps = List<Step>(), before = copy start
  for at, move in moves {
    invariant steps.size == at
    invariant identical(before, if at == 0 { start } else { steps[at - 1].after })
    invariant if at > 0 { identical(steps[0].before, start) }
    invariant every i, step in steps { step.move == moves[i] }
    invariant before.crossed == start.crossed + if at == moves.size { 1 } else { 0 }
    invariant every step in steps { step.before.crossed == start.crossed }

    after = before.after(move.as_move()) catch _ { return none }
    steps.push(Step { before, move, after })
    before = after
  }

  Course { steps }
}

// `earlier` is the voyage before each of the moves since the last peak. The navigator goes over
// those moves, and thinks again only after one that left the course. So the advice depends on
// nothing but the deal and the moves, and yet stays the same while it's taken.
pub fn Course.plot(earlier: [Voyage], voyage: Voyage) -> Course {
  require not voyage.has_arrived()
  claim result.done == 0 and identical(result.steps[0].before, voyage)

  var moves = List<CourseMove>()
  for position in earlier + [voyage] {
    if moves.first() is some(advised) and position.log.last()?.move == advised.as_move() {
      moves.remove(0)
    } else {
      moves = search.way_over(position)
    }
  }

  Course.of(voyage, moves) else panic("the sketch and the rules disagree")
}

pub fn Course.next_step(self) -> read Step { @steps[@done] }

pub fn Course.crossing(self) -> read Step { @steps[@steps.size - 1] }

// What's left after the move. Returns none if that wasn't the next step, or was the last one.
pub fn Course.after(self, move: Move) -> Course? {
  if move != @next_step().move.as_move() or move is :cross { return none }
  Course { ..self, done: @done + 1 }
}
