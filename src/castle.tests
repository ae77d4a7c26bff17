import random
import ./model { Model }

fn at(column: board.Column, row: board.Row) -> Spot { Spot { column, row } }

fn aboard(castle: Castle) -> List<Room> { Room.all.filter(room => castle.has(room)) }

fn tower() -> Castle {
  Castle.from_plan([
    "aviary study   .    .       .",
    ".      stairs  .    .       .",
    ".      library keep cistern mill",
  ])
}

test "weight and lean add up the rooms" {
  expect tower().weight() == 2 + 3 + 1 + 8 + 10 + 8 + 6
  expect tower().lean() == -2 * 2 - (3 + 1 + 8) + 8 + 2 * 6
}

test "what hangs from a dropped room falls with it, and stops counting" {
  left = tower().without(:stairs)
  expect aboard(left) == [:keep, :cistern, :mill, :library]
  expect left.weight() == 32 and left.lean() == 12
}

test "a room with another way to the keep stays" {
  ring = Castle.from_plan(["study stairs .", "library keep ."])
  expect aboard(ring.without(:stairs)) == [:keep, :library, :study]
}

test "a corner doesn't hold a room, and nor do other loose rooms" {
  expect aboard(Castle.from_plan(["mill pump . . .", "crane . keep . ."])) == [:keep]
}

test "a room can hang below another" {
  hanging = Castle.from_plan([". . stairs study mill", ". . keep . pump"])
  expect hanging.has(:pump) and not hanging.without(:mill).has(:pump)
}

test "a shift changes the lean, and lets fall what it cuts off" {
  expect tower().shifted(:mill, at(4, 3)).lean() == tower().lean() - 12
  left = tower().shifted(:cistern, at(4, 3))
  expect not left.has(:mill) and left.room_at(at(4, 3)) == :cistern
}

test "a shifted room can hold the rooms that it held before" {
  bridge = Castle.from_plan(["study . .", "stairs keep ."])
  expect aboard(bridge.shifted(:stairs, at(4, 3))) == [:keep, :stairs, :study]
}

test "moves that make no sense are refused" {
  expect tower().without(:keep) fails :keep_stays
  expect tower().without(:baths) fails :not_aboard
  expect tower().shifted(:keep, at(4, 3)) fails :keep_stays
  expect tower().shifted(:baths, at(4, 3)) fails :not_aboard
  expect tower().shifted(:mill, at(5, 4)) fails :square_taken
  expect tower().shifted(:mill, at(6, 4)) fails :square_taken
  expect tower().shifted(:mill, at(8, 0)) fails :in_midair

  // The mill is beside that square, but it hangs from the room that's moving.
  expect tower().shifted(:cistern, at(7, 4)) fails :in_midair
}

fn working(castle: Castle) -> List<Room> { Room.all.filter(room => castle.works(room)) }

test "a supply is passed along a chain, which stops when its source goes" {
  chain = Castle.from_plan(["cistern . . . .", "stairs boiler keep dynamo library"])
  expect working(chain) == aboard(chain)
  expect chain.supplies(:boiler, :dynamo) and not chain.supplies(:cistern, :dynamo)

  dry = chain.without(:cistern)
  expect working(dry) == [:keep, :stairs] and dry.weight() == chain.weight() - 8
  expect dry.lacks(:boiler) == [:water] and dry.lacks(:library) == [:power]
}

test "a ring of rooms can't keep itself going" {
  ring = Castle.from_plan(["boiler dynamo pump", ". keep mill"])
  expect working(ring) == aboard(ring)
  expect working(ring.without(:mill)) == [:keep]
}

test "a supply carries as far as its giver's reach, and no further" {
  row = Castle.from_plan(["hearth keep parlour"])
  expect row.works(:parlour)
  expect not Castle.from_plan([". hearth keep stairs parlour"]).works(:parlour)
  expect row.shifted(:parlour, at(4, 3)).works(:parlour)
}

test "a room needs all of its supplies, and any one giver of each" {
  both = Castle.from_plan(["hearth baths pump", "cistern keep mill"])
  expect both.without(:cistern).works(:baths) and both.without(:pump).works(:baths)
  expect both.without(:cistern).without(:mill).lacks(:baths) == [:water]
  expect both.without(:hearth).lacks(:baths) == [:heat]
}

test "a source that has fallen supplies nothing" {
  castle = Castle.from_plan([". library keep stairs mill"])
  expect castle.works(:library) and not castle.without(:stairs).works(:library)
}

test "a room gains comfort from each working neighbor that it likes" {
  castle = Castle.from_plan(["study library hearth", ". keep mill"])
  expect castle.comfort_of(:library) == 8 + 2 + 2 and castle.comfort_of(:study) == 3 + 2
  expect castle.comfort() == 12 + 5 + 2 + 2
  expect castle.shifted(:study, at(3, 4)).comfort_of(:library) == 8 + 2
}

test "a room that has stopped gives no comfort, to itself or to its neighbors" {
  castle = Castle.from_plan(["hearth bedroom baths", ". keep cistern"])
  expect castle.comfort_of(:bedroom) == 6 + 2 and castle.comfort_of(:baths) == 10 + 2
  dry = castle.without(:cistern)
  expect dry.comfort_of(:bedroom) == 6 and dry.comfort_of(:baths) == 0
}

// All thirty rooms, thrown at the board.
fn scattered(seed: u32) -> Tiles {
  var spots =
    List.filled_by(board.columns * board.rows, i => at(i % board.columns, i / board.columns))
  spots.retain(spot => spot != keep_spot)
  var rng = random.new(seed)
  rng.shuffle(edit spots)
  Map.of(Room.all, room => {
    (
      room,
      Tile { spot: if room == :keep { keep_spot } else { spots[Int(room)] }, weight: room.weight },
    )
  })
}

test "any castle agrees with the model, as it's taken apart" (seed: u32, drops: [Room; 6]) {
  var tiles = scattered(seed)
  var castle = Castle.of(tiles) else panic("the rooms overlap")
  for room in drops {
    model = Model(tiles)
    attached = model.aboard()
    expect aboard(castle) == attached and working(castle) == model.working
    expect castle.comfort() == model.comfort()
    expect castle.weight() == attached.sum(one => one.weight)
    expect castle.lean() == attached.sum(one => one.weight * (tiles[one].spot.column - 4))
    if room == :keep or not attached.has(room) { continue }
    tiles.swap_remove(room)
    castle = castle.without(room)
  }
}
