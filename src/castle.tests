fn at(column: board.Column, row: board.Row) -> Spot { Spot { column, row } }

fn aboard(castle: Castle) -> List<Room> { Room.all.filter(room => castle.has(room)) }

fn tower() -> Castle {
  Castle.from_plan([
    "aviary study   .    .       .",
    ".      stairs  .    .       .",
    ".      library keep cistern mill",
  ])
}

test "weight and lean add up the rooms" {
  expect tower().weight() == 2 + 3 + 1 + 8 + 10 + 8 + 6
  expect tower().lean() == -2 * 2 - (3 + 1 + 8) + 8 + 2 * 6
}

test "what hangs from a dropped room falls with it, and stops counting" {
  left = tower().without(:stairs)
  expect aboard(left) == [:keep, :cistern, :mill, :library]
  expect left.weight() == 32 and left.lean() == 12
}

test "a room with another way to the keep stays" {
  ring = Castle.from_plan(["study stairs .", "library keep ."])
  expect aboard(ring.without(:stairs)) == [:keep, :library, :study]
}

test "a corner doesn't hold a room, and nor do other loose rooms" {
  expect aboard(Castle.from_plan(["mill pump . . .", "crane . keep . ."])) == [:keep]
}

test "a room can hang below another" {
  hanging = Castle.from_plan([". . stairs study mill", ". . keep . pump"])
  expect hanging.has(:pump) and not hanging.without(:mill).has(:pump)
}

test "a shift changes the lean, and lets fall what it cuts off" {
  expect tower().shifted(:mill, at(4, 3)).lean() == tower().lean() - 12
  left = tower().shifted(:cistern, at(4, 3))
  expect not left.has(:mill) and left.room_at(at(4, 3)) == :cistern
}

test "a shifted room can hold the rooms that it held before" {
  bridge = Castle.from_plan(["study . .", "stairs keep ."])
  expect aboard(bridge.shifted(:stairs, at(4, 3))) == [:keep, :stairs, :study]
}

test "moves that make no sense are refused" {
  expect tower().without(:keep) fails :keep_stays
  expect tower().without(:baths) fails :not_aboard
  expect tower().shifted(:keep, at(4, 3)) fails :keep_stays
  expect tower().shifted(:baths, at(4, 3)) fails :not_aboard
  expect tower().shifted(:mill, at(5, 4)) fails :square_taken
  expect tower().shifted(:mill, at(6, 4)) fails :square_taken
  expect tower().shifted(:mill, at(8, 0)) fails :in_midair

  // The mill is beside that square, but it hangs from the room that's moving.
  expect tower().shifted(:cistern, at(7, 4)) fails :in_midair
}
