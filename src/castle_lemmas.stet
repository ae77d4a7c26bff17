// Lemmas that compare two castles. Each follows one castle's trace, a room at a time.
part of castle

// Whether the rooms of `before`, as far as place `last` in its trace, have their squares in
// `tiles`.
spec fn are_unmoved(before: Castle, tiles: Tiles, last: Size) -> Bool {
  every room, place in before.attached {
    if place <= last { tiles.get(room)?.spot == before.tiles.get(room)?.spot }
  }
}

proof fn stays(before: Castle, tiles: Tiles, after: Castle, room: Room) {
  require is_left_of(after, tiles) and before.has(room)
  require tiles.get(room)?.spot == before.tiles.get(room)?.spot
  require every other: Room {
    if comes_before(before.attached, other, room) {
      after.tiles.get(other)?.spot == before.tiles.get(other)?.spot
    }
  }

  claim after.has(room)
}

// A room doesn't fall while it, and the rooms between it and the keep, stay where they are.
proof fn stay_up_to(before: Castle, tiles: Tiles, after: Castle, last: Size) {
  require is_left_of(after, tiles) and are_unmoved(before, tiles, last)
  claim every room, place in before.attached {
    if place <= last { after.has(room) }
  }

  if last > 0 { stay_up_to(before, tiles, after, last - 1) }
  prove every room, place in before.attached {
    if place <= last { after.has(room) }
  } by {
    stays(before, tiles, after, room)
  }
}

proof fn all_stay(before: Castle, tiles: Tiles, after: Castle) {
  require is_left_of(after, tiles)
  require every room, tile in before.tiles { tiles.get(room)?.spot == tile.spot }
  claim every room: Room {
    if before.has(room) { after.has(room) }
  }

  stay_up_to(before, tiles, after, Size.largest())
}

spec fn have_same_squares(a: Castle, b: Castle) -> Bool {
  every room: Room { a.tiles.get(room)?.spot == b.tiles.get(room)?.spot }
}

proof fn receives_too(a: Castle, b: Castle, room: Room, supply: Supply) {
  require have_same_squares(a, b) and a.works(room) and room.needs.has(supply)
  require every giver: Room {
    if comes_before(a.working, giver, room) { b.works(giver) }
  }

  claim receives(b.tiles, b.working, room, supply)

  prove every giver: Room {
    if comes_before(a.working, giver, room) and can_supply(a.tiles, giver, room, supply) {
      receives(b.tiles, b.working, room, supply)
    }
  } by {
    prove b.working.has(giver) and can_supply(b.tiles, giver, room, supply)
  }
}

proof fn works_too(a: Castle, b: Castle, room: Room) {
  require have_same_squares(a, b) and a.works(room)
  require every giver: Room {
    if comes_before(a.working, giver, room) { b.works(giver) }
  }

  claim b.works(room)

  prove every supply in room.needs { receives(b.tiles, b.working, room, supply) } by {
    receives_too(a, b, room, supply)
  }
}

// Whether a room works depends only on where the rooms are.
proof fn work_up_to(a: Castle, b: Castle, last: Size) {
  require have_same_squares(a, b)
  claim every room, place in a.working {
    if place <= last { b.works(room) }
  }

  if last > 0 { work_up_to(a, b, last - 1) }
  prove every room, place in a.working {
    if place <= last { b.works(room) }
  } by {
    works_too(a, b, room)
  }
}

proof fn all_work(a: Castle, b: Castle) {
  require have_same_squares(a, b)
  claim every room: Room {
    if a.works(room) { b.works(room) }
  }

  work_up_to(a, b, Size.largest())
}

pub proof fn more_cheer_is_no_less_comfort(a: Castle, b: Castle, room: Room) {
  require stand_alike(a, b)
  require if a.has(room) { b.tiles[room].cheer >= a.tiles[room].cheer }
  claim b.comfort_of(room) >= a.comfort_of(room)

  prove every other: Room { a.has_next_door(room, other) == b.has_next_door(room, other) }
  prove likes(room).count(other => a.has_next_door(room, other))
    == likes(room).count(other => b.has_next_door(room, other))
}
