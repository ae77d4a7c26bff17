// Which rooms work. The search starts at the sources and follows their supplies outwards.
import ./rooms { Room, Supply }
import ./tiles { Tiles, Trace, add_last, comes_before, is_numbered }

// Whether `giver` would get this supply to `room`, if it were working.
pub fn can_supply(tiles: Tiles, giver: Room, room: Room, supply: Supply) -> Bool {
  // Every claim about what works rests on this. **No room runs on the wrong supply, or from afar.**
  claim if giver.gives != supply or not tiles.has(giver) or not tiles.has(room) { not result }
  claim if giver.gives == supply and tiles.has(giver) and tiles.has(room) {
    (from, to) = (tiles[giver].spot, tiles[room].spot)
    result == ((from.column - to.column).abs() + (from.row - to.row).abs() <= giver.reach)
  }

  giver.gives == supply
    and tiles.get(giver) is some(from)
    and tiles.get(room) is some(to)
    and from.spot.steps_to(to.spot) <= giver.reach
}

pub fn receives(tiles: Tiles, working: Trace, room: Room, supply: Supply) -> Bool {
  claim result == any giver: Room {
    working.has(giver) and can_supply(tiles, giver, room, supply)
  }

  working.any((giver, _) => can_supply(tiles, giver, room, supply))
}

pub spec fn is_supplied(tiles: Tiles, working: Trace, room: Room) -> Bool {
  every supply in room.needs { receives(tiles, working, room, supply) }
}

// Each supply of each room in the trace comes from an earlier room, and so in the end from a
// source.
pub spec fn leads_to_sources(tiles: Tiles, working: Trace) -> Bool {
  every room: Room, supply: Supply {
    if working.has(room) and room.needs.has(supply) {
      any giver: Room {
        comes_before(working, giver, room) and can_supply(tiles, giver, room, supply)
      }
    }
  }
}

// A room is in the trace exactly when it's on the board and has all its supplies.
pub spec fn is_complete(tiles: Tiles, working: Trace) -> Bool {
  every room: Room {
    working.has(room) == (tiles.has(room) and is_supplied(tiles, working, room))
  }
}

// Returns the rooms that work.
pub fn trace_working(tiles: Tiles) -> Trace {
  claim leads_to_sources(tiles, result) and is_complete(tiles, result)

  var working = Trace()
  while next_working(tiles, working) is some(room) {
    invariant leads_to_sources(tiles, working) and is_numbered(working)
    invariant every other: Room {
      if working.has(other) { tiles.has(other) }
    }

    add_last(edit working, room)
  }

  working
}

fn next_working(tiles: Tiles, working: Trace) -> Room? {
  claim if result is some(room) {
    tiles.has(room) and not working.has(room) and is_supplied(tiles, working, room)
  }

  claim if result is none {
    every room: Room {
      working.has(room) or not tiles.has(room) or not is_supplied(tiles, working, room)
    }
  }

  for room, _ in tiles {
    if not working.has(room) and room.needs.all(supply => receives(tiles, working, room, supply)) {
      return room
    }
  }

  none
}

pub spec fn has_source(tiles: Tiles) -> Bool {
  any room: Room {
    tiles.has(room) and room.needs.is_empty() and room.gives is not none
  }
}

// With no source on the board, none of the first `count` rooms in the trace needs anything.
pub proof fn starved_up_to(tiles: Tiles, working: Trace, count: Size) {
  require leads_to_sources(tiles, working) and not has_source(tiles)
  claim every room: Room, supply: Supply {
    if working.get(room) is some(place) and place < count { not room.needs.has(supply) }
  }

  if count > 0 { starved_up_to(tiles, working, count - 1) }
}
