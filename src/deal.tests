import ./model { Model }

fn dealt(seed: u32) -> Castle {
  var rng = random.new(seed)
  deal_castle(edit rng)
}

test "every blueprint is fit to set out in" {
  expect blueprints.all(castle => is_magnificent(castle))
}

test "a dealt castle has thirty working rooms, and is balanced" {
  castle = dealt(u32(each(0..12)))
  expect castle.tiles.size == 30 and castle.weight() == 166
  expect Room.all.all(room => castle.works(room)) and castle.lean().abs() <= 10
}

test "a deal is its own, and its seed repeats it" {
  expect dealt(1).tiles == dealt(1).tiles and dealt(1).tiles != dealt(2).tiles

  // It has moved at least half of the rooms from wherever a blueprint had them.
  castle = dealt(1)
  expect blueprints.all(plan => plan.tiles.count((room, tile) => castle.tiles[room] != tile) >= 15)
}

test "any deal has thirty working rooms as they were built, 128 comfort and little lean" (
  seed: u32,
) {
  set_time_limit(120s)
  model = Model(dealt(seed).tiles)
  expect model.working == Room.all and model.comfort() >= 128 and model.lean().abs() <= 10
  expect model.tiles.all((room, tile) => tile.weight == room.weight and tile.cheer == 0)
}
