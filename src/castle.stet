// The castle: the rooms that are still attached, their weight and balance, and which of them work.
part castle_lemmas

import ./board { Spot, keep_spot }
import ./refusals { Refusal }
import ./rooms { Room, Supply, likes, max_cheer, neighbor_bonus }
import ./supplies { can_supply, is_complete, leads_to_sources, receives, trace_working }
import ./tiles { Tile, Tiles, Trace, are_neighbors, comes_before, leads_to_keep, trace_attached }

pub type Castle { pub readonly tiles: Tiles, attached: Trace, working: Trace }
  // The keep stays on the balloon.
  claim has_keep(@tiles)
  // **Nothing floats.** Every room is joined to the keep through other rooms.
  claim every room: Room { @tiles.has(room) == @attached.has(room) }
  claim leads_to_keep(@tiles, @attached)
  // No two rooms share a square.
  claim are_apart(@tiles)
  // **Nothing runs on nothing.** A room works exactly when its supplies trace back to a source.
  claim leads_to_sources(@tiles, @working) and is_complete(@tiles, @working)

spec fn has_keep(tiles: Tiles) -> Bool { tiles.get(:keep) is some(tile) and tile.spot == keep_spot }

spec fn are_apart(tiles: Tiles) -> Bool {
  every a, first in tiles {
    every b, second in tiles { a == b or first.spot != second.spot }
  }
}

pub spec fn Castle.is_clear_of(self, spot: Spot) -> Bool {
  every room: Room {
    not (@tiles.get(room) is some(tile) and tile.spot.touches(spot))
  }
}

// Whether `castle` is what's left of `tiles` once the rooms that are cut off have fallen.
pub spec fn is_left_of(castle: Castle, tiles: Tiles) -> Bool {
  every room: Room {
    if castle.has(room) {
      castle.tiles.get(room) == tiles.get(room)
    } else if tiles.get(room) is some(tile) {
      castle.is_clear_of(tile.spot)
    }
  }
}

// Every castle is made here. Whatever isn't attached to the keep falls.
fn settle(tiles: Tiles) -> Castle {
  proved require has_keep(tiles) and are_apart(tiles)
  claim is_left_of(result, tiles)

  attached = trace_attached(tiles)
  left = only(tiles, attached)
  prove leads_to_keep(left, attached)
  Castle { tiles: left, attached, working: trace_working(left) }
}

fn only(tiles: Tiles, kept: Trace) -> Tiles {
  claim every room: Room {
    result.get(room) == if kept.has(room) { tiles.get(room) } else { none }
  }

  tiles.filter((room, _) => kept.has(room))
}

// Returns none unless the keep is on the balloon and each room has a square to itself.
pub fn Castle.of(tiles: Tiles) -> Castle? {
  if tiles.get(:keep)?.spot != keep_spot { return none }
  if tiles.any((a, first) => tiles.any((b, second) => a != b and first.spot == second.spot)) {
    return none
  }

  settle(tiles)
}

pub fn Castle.has(self, room: Room) -> Bool { @tiles.has(room) }

pub fn Castle.works(self, room: Room) -> Bool { @working.has(room) }

// The rooms that are aboard and don't work.
pub fn Castle.stopped(self) -> List<Room> {
  claim every room: Room { result.has(room) == (@has(room) and not @works(room)) }

  Room.all.filter(room => @has(room) and not @works(room))
}

// **No perpetual motion.** Once the last source has gone, no room that needs anything works.
pub proof fn nothing_works_without_a_source(castle: Castle, room: Room, supply: Supply) {
  require not supplies.has_source(castle.tiles) and room.needs.has(supply)
  claim not castle.works(room)

  if castle.working.get(room) is some(place) {
    supplies.starved_up_to(castle.tiles, castle.working, place)
  }
}

// The supplies that the room needs and doesn't get.
pub fn Castle.lacks(self, room: Room) -> List<Supply> {
  claim if @has(room) { result.is_empty() == @works(room) }

  room.needs.filter(supply => not receives(@tiles, @working, room, supply))
}

// Whether one room is giving the other something that it needs.
pub fn Castle.supplies(self, giver: Room, room: Room) -> Bool {
  @works(giver) and room.needs.any(supply => can_supply(@tiles, giver, room, supply))
}

pub fn Castle.room_at(self, spot: Spot) -> Room? {
  claim if result is some(room) { @tiles.get(room)?.spot == spot }
  claim if result is none {
    every _, tile in @tiles { tile.spot != spot }
  }

  for room, tile in @tiles {
    if tile.spot == spot { return room }
  }

  none
}

// In tons.
pub fn Castle.weight(self) -> Int {
  claim result == @tiles.values().sum(tile => tile.weight)

  var total = 0
  for _, tile in @tiles { total += tile.weight }
  total
}

// Each room's weight times its columns from the middle. It's negative if the castle leans left.
pub fn Castle.lean(self) -> Int {
  claim result == @tiles.values().sum(tile => tile.weight * (tile.spot.column - 4))

  var total = 0
  for _, tile in @tiles { total += tile.weight * tile.spot.lever() }
  total
}

// Whether `other` works, and shares a wall, a floor or a ceiling with the room.
fn Castle.has_next_door(self, room: Room, other: Room) -> Bool {
  @works(other) and are_neighbors(@tiles, room, other)
}

// Whether the room has more comfort for being beside `other`.
pub fn Castle.gains_from(self, room: Room, other: Room) -> Bool {
  @works(room) and likes(room).has(other) and @has_next_door(room, other)
}

pub fn Castle.comfort_of(self, room: Room) -> Size {
  // A room that has gone or stopped is no comfort to anyone.
  claim if not (@has(room) and @works(room)) { result == 0 }

  // One that works has its own comfort and its cheer, and more exactly when it's beside a working
  // room that it likes.
  claim if @works(room) {
    own = room.comfort + @tiles[room].cheer
    result >= own
      and (result > own)
        == likes(room).any(other => @works(other) and @tiles[room].spot.touches(@tiles[other].spot))
  }

  tile = @tiles.get(room) else return 0
  if not @works(room) { return 0 }
  liked = likes(room).count(other => @gains_from(room, other))
  room.comfort + tile.cheer + neighbor_bonus * liked
}

pub fn Castle.comfort(self) -> Int { Room.all.sum(room => @comfort_of(room)) }

// The other rooms stay as they were, and one falls only if it touches nothing that's left.
pub spec fn is_left_without(before: Castle, room: Room, rest: Castle) -> Bool {
  not rest.has(room) and every other: Room {
    if rest.has(other) {
      rest.tiles.get(other) == before.tiles.get(other)
    } else if other != room and before.tiles.get(other) is some(tile) {
      rest.is_clear_of(tile.spot)
    }
  }
}

// Returns the castle that's left when this room is dropped.
pub fn Castle.without(self, room: Room) -> Castle {
  claim succeeds == (@has(room) and room != :keep)
  claim if succeeds { is_left_without(self, room, result) }

  if not @has(room) { fail Refusal.not_aboard }
  if room == :keep { fail Refusal.keep_stays }

  var tiles = copy @tiles
  tiles.swap_remove(room)
  settle(tiles)
}

// Every stopped room has gone. The others stay as they were, and one falls only if it touches
// nothing that's left.
pub spec fn is_left_without_stopped(before: Castle, rest: Castle) -> Bool {
  every room: Room {
    if rest.has(room) {
      before.works(room) and rest.tiles.get(room) == before.tiles.get(room)
    } else if before.works(room) {
      rest.is_clear_of(before.tiles[room].spot)
    }
  }
}

// Returns the castle that's left when all the stopped rooms are dropped at once.
pub fn Castle.without_stopped(self) -> Castle {
  claim succeeds == any room: Room { @has(room) and not @works(room) }
  claim if succeeds { is_left_without_stopped(self, result) }

  if @stopped().is_empty() { fail Refusal.none_stopped }
  settle(only(@tiles, @working))
}

// Returns the castle that's left when this room is moved to a free square.
pub fn Castle.shifted(self, room: Room, spot: Spot) -> Castle {
  // It can go to any free square beside a room that would stay up without it, and nowhere else.
  claim if not @has(room) or room == :keep { fails }
  claim if @without(room) returns rest {
    succeeds == (@room_at(spot) is none and not rest.is_clear_of(spot))
  }

  claim if succeeds {
    @has(room) and result.tiles.get(room) == Tile { ..@tiles[room], spot }
  }

  // The other rooms stay as they were, and one falls only if it touches nothing that's left.
  claim if succeeds {
    every other: Room {
      if result.has(other) {
        other == room or result.tiles.get(other) == @tiles.get(other)
      } else if @tiles.get(other) is some(tile) {
        result.is_clear_of(tile.spot)
      }
    }
  }

  tile = @tiles.get(room) else fail Refusal.not_aboard
  if room == :keep { fail Refusal.keep_stays }
  if @room_at(spot) is not none { fail Refusal.square_taken }

  var tiles = copy @tiles
  tiles[room] = Tile { ..tile, spot }
  castle = settle(tiles)
  prove every rest: Castle {
    if is_left_without(self, room, rest) { castle.has(room) == not rest.is_clear_of(spot) }
  } by {
    held_by_the_rest(self, room, spot, tiles, castle, rest)
  }

  if not castle.has(room) { fail Refusal.in_midair }
  castle
}

// Whether both castles have the same rooms on the same squares, and the same ones work.
pub spec fn stand_alike(a: Castle, b: Castle) -> Bool {
  every room: Room {
    a.tiles.get(room)?.spot == b.tiles.get(room)?.spot and a.works(room) == b.works(room)
  }
}

// Whether `after` has a ton off each of the room's neighbors that's above half of what it first
// weighed, rounded up, and is otherwise the same.
pub spec fn is_planed(before: Castle, after: Castle, room: Room) -> Bool {
  stand_alike(before, after) and every other, was in before.tiles {
    after.tiles.get(other) is some(now)
      and now.cheer == was.cheer
      and now.weight == was.weight - if before.can_plane(room, other) { 1 } else { 0 }
  }
}

pub spec fn Castle.can_plane(self, room: Room, other: Room) -> Bool {
  are_neighbors(@tiles, room, other)
    and @tiles.get(other) is some(tile)
    and 2 * (tile.weight - 1) >= other.weight
}

// Whether `after` has more cheer, up to 4, in each working neighbor that's a comfort to begin with,
// and is otherwise the same.
pub spec fn is_cheered(before: Castle, after: Castle, room: Room, cheer: Int) -> Bool {
  stand_alike(before, after) and every other, was in before.tiles {
    after.tiles.get(other) is some(now)
      and now.weight == was.weight
      and now.cheer
        == if before.can_cheer(room, other) { min(was.cheer + cheer, 4) } else { was.cheer }
  }
}

pub spec fn Castle.can_cheer(self, room: Room, other: Room) -> Bool {
  are_neighbors(@tiles, room, other)
    and @works(other)
    and other.comfort > 0
    and @tiles.get(other) is some(tile)
    and tile.cheer < 4
}

pub fn Castle.planed_around(self, room: Room) -> Castle {
  claim is_planed(self, result, room)
  claim (result.tiles != @tiles) == any other: Room { @can_plane(room, other) }

  var tiles = copy @tiles
  for other, edit tile in tiles {
    if are_neighbors(@tiles, room, other) and tile.weight > other.weight.ceil_div(2) {
      tile.weight -= 1
    }
  }

  @with_tiles(tiles)
}

pub fn Castle.cheered_around(self, room: Room, cheer: u8) -> Castle {
  claim is_cheered(self, result, room, cheer)
  claim if cheer > 0 {
    (result.tiles != @tiles) == any other: Room { @can_cheer(room, other) }
  }

  var tiles = copy @tiles
  for other, edit tile in tiles {
    if @has_next_door(room, other) and other.comfort > 0 {
      tile.cheer = min(tile.cheer + cheer, max_cheer)
    }
  }

  @with_tiles(tiles)
}

// Returns the castle with other weights or cheer. Since no room moves, none falls or stops.
fn Castle.with_tiles(self, tiles: Tiles) -> Castle {
  proved require every room: Room { tiles.get(room)?.spot == @tiles.get(room)?.spot }
  claim stand_alike(self, result)
  claim every room: Room { result.tiles.get(room) == tiles.get(room) }
  claim (result.tiles == @tiles) == every room: Room { tiles.get(room) == @tiles.get(room) }

  castle = settle(tiles)
  proof all_stay(self, tiles, castle)
  proof all_work(self, castle)
  proof all_work(castle, self)
  proof same_tiles(castle.tiles, @tiles)
  castle
}

// Builds a castle from rows of room names, with a dot for a free square. The last row is the bottom
// one, and each row is centered on the keep. It's for the program's own plans, so a mistake panics.
pub fn Castle.from_plan(plan: [Str]) -> Castle {
  var tiles = Map<Room, Tile>()
  for row, line in plan {
    names = line.words().list()
    for column, name in names {
      if name == "." { continue }
      room = Room.from_name(name) else panic("a plan has an unknown room")
      spot = Spot {
        column: keep_spot.column - names.size / 2 + column,
        row: board.rows - plan.size + row,
      }

      tiles[room] = Tile { spot, weight: room.weight }
    }
  }

  Castle.of(tiles) else panic("a plan has its keep off the balloon")
}
