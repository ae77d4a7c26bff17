// Rooms laid out on the board, and the search that traces them back to the keep.
import ./board { Spot }
import ./rooms { Cheer, Room, Weight }

pub data Tile { spot: Spot, weight: Weight, cheer: Cheer = 0 }
pub type Tiles = Map<Room, Tile>

// The rooms that a search found, each with its place in the order of finding. A room is found only
// through rooms that were found before it, so following them back can never go round in a ring.
pub type Trace = Map<Room, Size>

pub spec fn comes_before(trace: Trace, first: Room, second: Room) -> Bool {
  trace.get(first) is some(earlier) and trace.get(second) is some(later) and earlier < later
}

pub spec fn is_numbered(trace: Trace) -> Bool {
  every _, place in trace { place < trace.size }
}

pub fn add_last(edit trace: Trace, room: Room) {
  proved require is_numbered(trace) and not trace.has(room)

  claim is_numbered(trace)
  claim every other: Room {
    trace.has(other) == (other == room or (old trace).has(other))
  }

  claim every a: Room, b: Room {
    comes_before(trace, a, b) == (comes_before(old trace, a, b) or (old trace).has(a) and b == room)
  }

  trace[room] = trace.size
}

pub fn are_neighbors(tiles: Tiles, a: Room, b: Room) -> Bool {
  tiles.get(a) is some(first) and tiles.get(b) is some(second) and first.spot.touches(second.spot)
}

pub spec fn touches_any(tiles: Tiles, trace: Trace, room: Room) -> Bool {
  any other: Room { trace.has(other) and are_neighbors(tiles, other, room) }
}

// Each room in the trace is joined to the keep, wall to wall, through rooms in the trace.
pub spec fn leads_to_keep(tiles: Tiles, trace: Trace) -> Bool {
  every room: Room {
    if trace.has(room) and room != :keep {
      any other: Room {
        comes_before(trace, other, room) and are_neighbors(tiles, other, room)
      }
    }
  }
}

// Returns the rooms that are attached to the keep.
pub fn trace_attached(tiles: Tiles) -> Trace {
  claim result.has(:keep) and leads_to_keep(tiles, result)
  claim every room: Room {
    if result.has(room) { room == :keep or tiles.has(room) }
  }

  claim every room: Room { result.has(room) or not touches_any(tiles, result, room) }

  var trace: Trace = Map.of_pairs([(:keep, 0)])
  while next_attached(tiles, trace) is some(room) {
    invariant trace.has(:keep) and leads_to_keep(tiles, trace)

    add_last(edit trace, room)
  }

  trace
}

fn next_attached(tiles: Tiles, trace: Trace) -> Room? {
  claim if result is some(room) { not trace.has(room) and touches_any(tiles, trace, room) }
  claim if result is none {
    every room: Room { trace.has(room) or not touches_any(tiles, trace, room) }
  }

  for room, _ in tiles {
    if not trace.has(room) and trace.any((other, _) => are_neighbors(tiles, other, room)) {
      return room
    }
  }

  none
}
