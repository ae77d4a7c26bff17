import ./model { Model }
import ./trips { walk }
import ./voyage { Move }

fn expect_same(sketch: Sketch, model: Model) {
  expect Room.all.filter(room => sketch.has(room)) == model.aboard()
  expect Room.all.filter(room => sketch.works(room)) == model.working
  expect (sketch.weight, sketch.lean) == (model.weight(), model.lean())
  expect sketch.comfort == model.comfort()
  expect (sketch.shifts_left, sketch.uses_left) == (model.shifts_left(), model.uses_left())
}

fn as_course_move(move: Move) -> CourseMove? {
  match move {
    :drop(room) => :drop(room)
    :shift(room, spot) => :shift(room, spot)
    :use(room) => :use(room)
    :cross => :cross
    :drop_stopped => none
  }
}

test "a sketch agrees with the model, whether it's played on or drawn afresh" (seed: u32) {
  set_time_limit(120s)
  var sketch = Sketch.of(Voyage.deal(seed))
  for turn in walk(seed, 150).turns {
    peak = turn.before.voyage.ahead() else break

    // The navigator only meets what the player's x has left, which it draws afresh.
    sketched = if as_course_move(turn.move) is some(move) {
      sketch.after(move, peak)
    } else {
      turn.after.map(after => Sketch.of(after.voyage))
    }

    expect (sketched is none) == (turn.after is none)
    after = turn.after else continue
    sketch = sketched else continue
    expect_same(sketch, after.model)
    expect_same(Sketch.of(after.voyage), after.model)
  }
}

test "no step wraps round the edge of the board" {
  for spot in spots {
    expect spots.filter(other => (square_of(other) & around(square_of(spot))) != 0)
      == spots.filter(other => other.touches(spot))
  }
}
