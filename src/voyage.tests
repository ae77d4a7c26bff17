import ./board
import ./mountains { Limit, Weather }

fn at(column: board.Column, row: board.Row) -> Spot { Spot { column, row } }

// The castle weighs 27 tons, and leans 2 to the left.
fn short_trip(limit: Limit, weather: Weather) -> Voyage {
  route = Route.of([
    Mountain { name: "First", limit, weather },
    Mountain { name: "Second", limit: 20, weather: :calm },
  ])

  castle = Castle.from_plan([". study .", "library keep mill"])
  Voyage(route else panic("the limit is too low"), castle)
}

test "a castle crosses at the limit, and not a ton over" {
  expect short_trip(27, :calm).after(:cross).crossed == 1
  expect short_trip(26, :calm).after(:cross) fails :too_heavy
}

test "a castle has to lean the way that the weather allows" {
  expect short_trip(30, :west_wind).after(:cross).crossed == 1
  expect short_trip(30, :east_wind).after(:cross) fails :lopsided
  expect short_trip(30, :east_wind).after(:shift(:study, at(5, 3))).after(:cross).crossed == 1
  expect short_trip(30, :gorge).after(:drop(:mill)).after(:cross) fails :lopsided
}

test "there's one shift before each peak, and it can't be saved up" {
  shifted = short_trip(30, :calm).after(:shift(:study, at(5, 3)))
  expect shifted.after(:shift(:study, at(4, 3))) fails :no_shifts
  expect shifted.after(:cross).shifts_left == 1
  expect short_trip(30, :calm).after(:cross).shifts_left == 1
}

test "the score is the comfort that arrives, and then nothing more can be done" {
  nearly = short_trip(30, :calm).after(:cross).after(:drop(:library))
  expect nearly.score() is none
  arrived = nearly.after(:cross)
  expect arrived.score() == 2 + 3
  expect arrived.after(
    each(Move.cross, Move.drop(:mill), Move.shift(:study, at(5, 3)))
  ) fails :arrived
}

test "the log has each move, its mountain and what it brought down" {
  log = short_trip(30, :calm).after(:cross).after(:drop(:mill)).log
  expect log.map(entry => entry.move) == [:cross, :drop(:mill)]
  expect log.map(entry => copy entry.mountain.name) == ["First", "Second"]
  expect log[1].change.stopped == [:library, :study]
}

test "whatever has been played, dropping rooms gets there" (seed: u8, moves: List<Move>) {
  var voyage = Voyage.deal(seed)
  for move in moves {
    voyage = voyage.after(move) catch _ { continue }
  }

  // What the log says was lost is all that's missing.
  expect 166 - voyage.log.sum(entry => entry.change.weight_lost) == voyage.castle.weight()

  for room in Room.all {
    if not voyage.has_arrived() and room != :keep and voyage.castle.has(room) {
      voyage = voyage.after(:drop(room))
    }
  }

  for _ in voyage.crossed..7 { voyage = voyage.after(:cross) }
  expect voyage.has_arrived()
}
