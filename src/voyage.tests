import ./board
import ./model { Model }
import ./trips { trip, walk }

fn at(column: board.Column, row: board.Row) -> Spot { Spot { column, row } }

// This castle weighs 27 tons, and leans 2 to the left.
const small_castle: [Str] = [". study .", "library keep mill"]

test "a castle crosses at the limit, and not a ton over" {
  expect trip(small_castle, [27, 20]).after(:cross).crossed == 1
  expect trip(small_castle, [26, 20]).after(:cross) fails :too_heavy
}

test "a castle has to lean the way that the weather allows" {
  expect trip(small_castle, [30, 20], :west_wind).after(:cross).crossed == 1
  against_the_wind = trip(small_castle, [30, 20], :east_wind)
  expect against_the_wind.after(:cross) fails :lopsided
  expect against_the_wind.after(:shift(:study, at(5, 3))).after(:cross).crossed == 1
  expect trip(small_castle, [30, 20], :gorge).after(:drop(:mill)).after(:cross) fails :lopsided
}

test "there's one shift before each peak, and it can't be saved up" {
  shifted = trip(small_castle, [30, 20]).after(:shift(:study, at(5, 3)))
  expect shifted.after(:shift(:study, at(4, 3))) fails :no_shifts
  expect shifted.after(:cross).shifts_left == 1
  expect trip(small_castle, [30, 20]).after(:cross).shifts_left == 1
}

test "the score is the comfort that arrives, and then nothing more can be done" {
  nearly = trip(small_castle, [30, 20]).after(:cross).after(:drop(:library))
  expect nearly.score() is none
  arrived = nearly.after(:cross)
  expect arrived.score() == 2 + 3
  expect arrived.after(
    each(Move.cross, Move.drop(:mill), Move.shift(:study, at(5, 3)))
  ) fails :arrived
}

test "the stopped rooms go in one move, which spends nothing and needs one to have stopped" {
  expect trip(small_castle, [30, 20]).after(:drop_stopped) fails :none_stopped
  dark = trip(small_castle, [30, 20]).after(:drop(:mill))
  bare = dark.after(:drop_stopped)
  expect bare.castle.tiles.keys() == [:keep] and bare.log.size == 2
  expect bare.shifts_left == 1 and bare.uses_left() == 2
}

test "the log has each move, its mountain and what it brought down" {
  log = trip(small_castle, [30, 20]).after(:cross).after(:drop(:mill)).log
  expect log.map(entry => entry.move) == [:cross, :drop(:mill)]
  expect log.map(entry => copy entry.mountain.name) == ["Peak 1", "Peak 2"]
  expect log[1].change.stopped == [:library, :study]
}

test "the ends of a weather's range are allowed, and no more" {
  level = trip([". . keep stairs study"], [50], :west_wind).after(:drop(:stairs))
  expect level.after(:cross).crossed == 1
  expect trip([". keep stairs"], [50], :west_wind).after(:cross) fails :lopsided
  expect trip(["stairs keep ."], [50], :east_wind).after(:cross) fails :lopsided
  expect trip([". keep music"], [50], :gorge).after(:cross).crossed == 1
  expect trip(["music keep ."], [50], :gorge).after(:cross).crossed == 1
  expect trip([". keep cellar"], [50], :gorge).after(:cross) fails :lopsided
}

test "the boiler lifts eight tons over the next peak only" {
  stoked = trip(["cistern keep boiler"], [30, 29]).after(:use(:boiler))
  expect stoked.lift() == 8 and stoked.after(:cross).lift() == 0
}

test "lift carries the castle over the limit, but is lost with the boiler's water" {
  plan: [Str] = [". ballroom .", "cistern keep boiler"]
  expect trip(plan, [34]).after(:use(:boiler)).after(:cross) fails :too_heavy
  stoked = trip(plan, [35]).after(:use(:boiler))
  expect stoked.after(:cross).crossed == 1

  dry = stoked.after(:drop(:cistern))
  expect dry.lift() == 0 and dry.log.last()?.help_lost == [:boiler]
}

test "a room that stops takes its own help away, and leaves the other's" {
  voyage = trip(["lookout ballast dynamo", "cistern keep boiler"])
  both = voyage.after(:use(:boiler)).after(:use(:lookout))
  expect both.lift() == 8 + 3
  expect both.after(:drop(:lookout)).lift() == 8 and both.after(:drop(:cistern)).lift() == 3

  cold = voyage.after(:use(:dynamo)).after(:use(:ballast)).after(:drop(:cistern))
  expect cold.lift() == 0 and cold.leeway() == 15 and cold.log.last()?.help_lost == [:dynamo]
}

test "a room helps again once a shift starts it again" {
  voyage = trip(["mill crane . . .", ". hearth keep dynamo ."]).after(:use(:crane))
  far = voyage
    .after(:use(:dynamo))
    .after(:shift(:dynamo, at(4, 3)))
    .after(:shift(:hearth, at(1, 3)))
  expect far.lift() == 0 and far.after(:shift(:hearth, at(5, 3))).lift() == 5
}

test "the ballast widens the balance, while it's aboard" {
  steadied = trip(["ballast keep ballroom"], [50], :west_wind).after(:use(:ballast))
  expect steadied.lean_range(steadied.route.mountains[0]) == (-35, 15)
  expect steadied.after(:cross).crossed == 1
  expect steadied.after(:drop(:ballast)).leeway() == 0
}

test "the crane gives two more shifts" {
  expect trip(["mill keep crane"]).after(:use(:crane)).shifts_left == 3
}

test "the joinery planes its neighbors, down to half their weight" {
  var voyage =
    trip([". joinery study", "mill keep ."], [50, 49, 48, 47, 46, 45]).after(:use(:joinery))
  expect voyage.castle.weight() == 24 - 2 and voyage.castle.lean() == -6 + 2
  for _ in 0..4 { voyage = voyage.after(:cross).after(:use(:joinery)) }
  expect voyage.castle.tiles[:keep].weight == 5 and voyage.castle.tiles[:study].weight == 2
  expect voyage.after(:cross).after(:use(:joinery)) fails :nothing_to_do
}

test "a ball cheers the comforts that work next door, up to a point" {
  plan: [Str] = [". mill .", "baths ballroom study", ". keep larder"]
  once = trip(plan, [90, 89, 88]).after(:use(:ballroom))
  expect once.log[0].change.brightened == [:keep, :study] and once.log[0].change.comfort_lost == -4

  twice = once.after(:cross).after(:use(:ballroom))
  expect twice.after(:cross).after(:use(:ballroom)) fails :nothing_to_do

  // The cheer outlasts the ballroom.
  expect twice.after(:drop(:ballroom)).castle.comfort() == 2 + 4
}

test "two working rooms can be used before a peak, once each" {
  voyage = trip(["lookout ballast crane", "boiler keep mill"], [90])
  expect voyage.after(:use(:keep)) fails :no_use
  expect voyage.after(:use(:dynamo)) fails :not_aboard
  expect voyage.after(:use(:boiler)) fails :not_working
  expect voyage.after(:use(:crane)).after(:use(:crane)) fails :used_already
  expect voyage.after(:use(:crane)).after(:use(:lookout)).after(:use(:ballast)) fails :no_uses
}

test "using a room never costs a room or any comfort" (seed: u8, moves: List<Move>) {
  var voyage = Voyage.deal(seed)
  for move in moves {
    voyage = voyage.after(move) catch _ { continue }
  }

  for user in Room.all {
    next = voyage.after(:use(user)) catch _ { continue }
    change = next.log[voyage.log.size].change
    expect change.gone.is_empty() and change.stopped.is_empty() and change.dimmed.is_empty()
  }
}

test "whatever has been played, dropping rooms gets there" (seed: u8, moves: List<Move>) {
  var voyage = Voyage.deal(seed)
  for move in moves {
    voyage = voyage.after(move) catch _ { continue }
  }

  // What the log says was lost is all that's missing.
  expect 166 - voyage.log.sum(entry => entry.change.weight_lost) == voyage.castle.weight()

  for room in Room.all {
    if not voyage.has_arrived() and room != :keep and voyage.castle.has(room) {
      voyage = voyage.after(:drop(room))
    }
  }

  for _ in voyage.crossed..7 { voyage = voyage.after(:cross) }
  expect voyage.has_arrived()
}

fn expect_same(voyage: Voyage, model: Model) {
  castle = voyage.castle
  expect castle.tiles == model.tiles
  expect Room.all.filter(room => castle.works(room)) == model.working
  expect Room.all.map(room => castle.comfort_of(room))
    == Room.all.map(room => model.comfort_of(room))
  expect (castle.weight(), castle.lean()) == (model.weight(), model.lean())
  expect (voyage.shifts_left, voyage.uses_left()) == (model.shifts_left(), model.uses_left())
  expect voyage.ahead() == model.ahead.first()
  if voyage.ahead() is some(peak) {
    expect voyage.max_weight(peak) == model.max_weight()
    expect voyage.lean_range(peak) == model.lean_range() and voyage.score() is none
  } else {
    expect voyage.score() == model.comfort()
  }
}

// Plays random moves in the game and in the model, and expects them to agree after each.
fn played_beside_the_model(seed: u32) -> Voyage {
  walked = walk(seed, 150)
  for turn in walked.turns {
    if turn.after is some(after) { expect_same(after.voyage, after.model) }
  }

  walked.end.voyage
}

test "any voyage agrees with the model" (seed: u32) {
  set_time_limit(120s)
  _ = played_beside_the_model(seed)
}

test "those voyages make every kind of move, lose help, restart rooms and arrive" {
  set_time_limit(120s)
  voyages = List.filled_by(16, seed => played_beside_the_model(u32(seed)))
  log = voyages.flat_map(voyage => copy voyage.log)
  expect Room.all.all(
    room => log.any(entry => entry.move == :use(room)) == (use_of(room) is not none)
  )
  expect log.any(entry => entry.move is :shift(_, _) and not entry.change.gone.is_empty())
  expect log.any(entry => entry.move is :drop_stopped and entry.cut_off().is_empty())
  expect log.any(entry => entry.move is :drop_stopped and not entry.cut_off().is_empty())
  expect log.any(entry => not entry.change.restarted.is_empty())
  expect log.any(entry => not entry.help_lost.is_empty())
  expect voyages.any(voyage => voyage.score() is some(score) and score > 20)
}
