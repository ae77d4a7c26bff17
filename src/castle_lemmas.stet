// Lemmas that compare two castles. Each follows one castle's trace, a room at a time.
part of castle

spec fn is_unmoved(a: Castle, b: Castle, room: Room) -> Bool {
  a.tiles.get(room)?.spot == b.tiles.get(room)?.spot
}

spec fn is_unmoved_or_cut_off(a: Castle, b: Castle, room: Room) -> Bool {
  is_unmoved(a, b, room) or a.tiles.get(room) is some(tile) and b.is_clear_of(tile.spot)
}

// If `b` has the rooms that `a` traced before this one, it has something to hold this one up.
proof fn has_a_hold(a: Castle, b: Castle, room: Room) {
  require a.has(room)
  require every other: Room {
    if comes_before(a.attached, other, room) { is_unmoved(a, b, other) }
  }

  claim room == :keep or not b.is_clear_of(a.tiles[room].spot)
}

// A room isn't cut off while the rooms between it and the keep stay where they are.
proof fn stay_up_to(a: Castle, b: Castle, count: Int) {
  require every room, place in a.attached {
    if place < count { is_unmoved_or_cut_off(a, b, room) }
  }

  claim every room, place in a.attached {
    if place < count { is_unmoved(a, b, room) }
  }

  if count > 0 { stay_up_to(a, b, count - 1) }
  prove every room, place in a.attached {
    if place < count { is_unmoved(a, b, room) }
  } by {
    has_a_hold(a, b, room)
  }
}

proof fn all_stay(before: Castle, tiles: Tiles, after: Castle) {
  require is_left_of(after, tiles)
  require every room, tile in before.tiles { tiles.get(room)?.spot == tile.spot }
  claim every room: Room {
    if before.has(room) { after.has(room) }
  }

  stay_up_to(before, after, Int.max_value())
  prove every room: Room {
    if before.has(room) { is_unmoved(before, after, room) }
  }
}

// `rest` is what stays up without the room, and `after` is what stays up with it at `spot`.
proof fn held_by_the_rest(
  before: Castle,
  room: Room,
  spot: Spot,
  tiles: Tiles,
  after: Castle,
  rest: Castle,
) {
  require is_left_without(before, room, rest) and is_left_of(after, tiles)
  require tiles.get(room)?.spot == spot
  require every other: Room { other == room or tiles.get(other) == before.tiles.get(other) }
  claim after.has(room) == not rest.is_clear_of(spot)

  all_stay(rest, tiles, after)
  if after.attached.get(room) is some(place) {
    stay_up_to(after, rest, place)
    has_a_hold(after, rest, room)
  }
}

spec fn have_same_squares(a: Castle, b: Castle) -> Bool {
  every room: Room { a.tiles.get(room)?.spot == b.tiles.get(room)?.spot }
}

proof fn receives_too(a: Castle, b: Castle, room: Room, supply: Supply) {
  require have_same_squares(a, b) and a.works(room) and room.needs.has(supply)
  require every giver: Room {
    if comes_before(a.working, giver, room) { b.works(giver) }
  }

  claim receives(b.tiles, b.working, room, supply)

  prove every giver: Room {
    if comes_before(a.working, giver, room) and can_supply(a.tiles, giver, room, supply) {
      receives(b.tiles, b.working, room, supply)
    }
  } by {
    prove b.working.has(giver) and can_supply(b.tiles, giver, room, supply)
  }
}

proof fn works_too(a: Castle, b: Castle, room: Room) {
  require have_same_squares(a, b) and a.works(room)
  require every giver: Room {
    if comes_before(a.working, giver, room) { b.works(giver) }
  }

  claim b.works(room)

  prove every supply in room.needs { receives(b.tiles, b.working, room, supply) } by {
    receives_too(a, b, room, supply)
  }
}

// Whether a room works depends only on where the rooms are.
proof fn work_up_to(a: Castle, b: Castle, last: Size) {
  require have_same_squares(a, b)
  claim every room, place in a.working {
    if place <= last { b.works(room) }
  }

  if last > 0 { work_up_to(a, b, last - 1) }
  prove every room, place in a.working {
    if place <= last { b.works(room) }
  } by {
    works_too(a, b, room)
  }
}

proof fn all_work(a: Castle, b: Castle) {
  require have_same_squares(a, b)
  claim every room: Room {
    if a.works(room) { b.works(room) }
  }

  work_up_to(a, b, Size.largest())
}

pub proof fn more_cheer_is_no_less_comfort(a: Castle, b: Castle, room: Room) {
  require stand_alike(a, b)
  require if a.has(room) { b.tiles[room].cheer >= a.tiles[room].cheer }
  claim b.comfort_of(room) >= a.comfort_of(room)

  prove every other: Room { a.gains_from(room, other) == b.gains_from(room, other) }
  prove likes(room).count(other => a.gains_from(room, other))
    == likes(room).count(other => b.gains_from(room, other))
}

proof fn same_tiles(a: Tiles, b: Tiles) {
  claim (a == b) == every room: Room { a.get(room) == b.get(room) }
}
