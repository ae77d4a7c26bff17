import random
import ./model { Model }

fn expect_same(sketch: Sketch, model: Model) {
  expect Room.all.filter(room => sketch.has(room)) == model.aboard()
  expect Room.all.filter(room => sketch.works(room)) == model.working
  expect (sketch.weight, sketch.lean) == (model.weight(), model.lean())
  expect sketch.comfort == model.comfort()
  expect (sketch.shifts_left, sketch.uses_left) == (model.shifts_left(), model.uses_left())
}

test "a sketch agrees with the model, whether it's played on or drawn afresh" (seed: u32) {
  set_time_limit(120s)
  var voyage = Voyage.deal(seed), rng = random.new(seed)
  var model = Model(voyage.castle.tiles, voyage.route.mountains), sketch = Sketch.of(voyage)
  for _ in 0..150 {
    peak = voyage.ahead() else break
    move = model.some_move(edit rng)
    (modeled, sketched) = (model.after(move), sketch.after(move, peak))
    expect (sketched is none) == (modeled is none)
    model = modeled else continue
    sketch = sketched else continue
    voyage = voyage.after(move)
    expect_same(sketch, model)
    expect_same(Sketch.of(voyage), model)
  }
}

test "no step wraps round the edge of the board" {
  for spot in spots {
    expect spots.filter(other => (square_of(other) & around(square_of(spot))) != 0)
      == spots.filter(other => other.touches(spot))
  }
}
