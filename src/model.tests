// A plain model of a voyage, from the words of SPEC.md, README.md and NOTES.md. It reads the tables
// of rooms and weather, and calls none of the game's rules, so that a slip in one can't be in both.
import random
import ./board { Spot }
import ./mountains { Mountain }
import ./rooms { Room, Supply, likes }
import ./tiles { Tiles }
import ./voyage { Move }

pub data Model {
  tiles: Tiles,
  working: List<Room>,
  ahead: List<Mountain>,
  since_peak: List<Move> = [],
}

fn steps(tiles: Tiles, a: Room, b: Room) -> Int {
  (from, to) = (tiles[a].spot, tiles[b].spot)
  (from.column - to.column).abs() + (from.row - to.row).abs()
}

// Starts with no rooms, and lets in those that qualify until no more do.
fn grown(qualifies: fn(Room, [Room]) -> Bool) -> List<Room> {
  var found = List<Room>()
  loop {
    more = Room.all.filter(room => found.has(room) or qualifies(room, found))
    if more == found { return found }
    found = more
  }
}

fn gets(tiles: Tiles, givers: [Room], room: Room, supply: Supply) -> Bool {
  givers.any(giver => giver.gives == supply and steps(tiles, room, giver) <= giver.reach)
}

pub fn Model.new(placed: Tiles, ahead: [Mountain] = []) -> Model {
  attached = grown((room, found) => {
    room == :keep or placed.has(room) and found.any(other => steps(placed, room, other) == 1)
  })

  working = grown((room, found) => {
    attached.has(room) and room.needs.all(supply => gets(placed, found, room, supply))
  })

  Model { tiles: placed.filter((room, _) => attached.has(room)), working, ahead }
}

pub fn Model.aboard(self) -> List<Room> { Room.all.filter(room => @tiles.has(room)) }

pub fn Model.stopped(self) -> List<Room> { @aboard().filter(room => not @working.has(room)) }

pub fn Model.room_at(self, spot: Spot) -> Room? {
  copy @aboard().first_where(room => @tiles[room].spot == spot)
}

pub fn Model.lacks(self, room: Room, supply: Supply) -> Bool {
  not gets(@tiles, @working, room, supply)
}

pub fn Model.givers(self, room: Room, supply: Supply) -> List<Room> {
  @working.filter(giver => gets(@tiles, [giver], room, supply))
}

pub fn Model.next_door(self, room: Room) -> List<Room> {
  @aboard().filter(other => steps(@tiles, room, other) == 1)
}

pub fn Model.weight(self) -> Int { @aboard().sum(room => @tiles[room].weight) }

pub fn Model.lean(self) -> Int {
  @aboard().sum(room => @tiles[room].weight * (@tiles[room].spot.column - 4))
}

// What the room gains by having `other` where it is.
pub fn Model.comfort_from(self, room: Room, other: Room) -> Int {
  gains = likes(room).has(other)
    and @working.has(room)
    and @working.has(other)
    and steps(@tiles, room, other) == 1
  if gains { 2 } else { 0 }
}

pub fn Model.comfort_of(self, room: Room) -> Int {
  if not @working.has(room) { return 0 }
  room.comfort + @tiles[room].cheer + @aboard().sum(other => @comfort_from(room, other))
}

pub fn Model.comfort(self) -> Int { @working.sum(room => @comfort_of(room)) }

pub fn Model.used(self) -> List<Room> {
  @since_peak.filter_map(move => if move is :use(room) { room } else { none })
}

pub fn Model.has_used(self, room: Room) -> Bool { @used().has(room) }

pub fn Model.shifts_left(self) -> Int {
  (if @has_used(:crane) { 3 } else { 1 }) - @since_peak.count(move => move is :shift(_, _))
}

pub fn Model.uses_left(self) -> Int { 2 - @used().size }

pub fn Model.helps(self, room: Room) -> Bool {
  room is :boiler | :dynamo | :lookout | :ballast and @has_used(room) and @working.has(room)
}

pub fn Model.max_weight(self) -> Int {
  var tons: Int = @ahead[0].limit
  if @helps(:boiler) { tons += 8 }
  if @helps(:dynamo) { tons += 5 }
  if @helps(:lookout) { tons += 3 }
  tons
}

pub fn Model.lean_range(self) -> (Int, Int) {
  more = if @helps(:ballast) { 15 } else { 0 }
  (@ahead[0].weather.least_lean - more, @ahead[0].weather.most_lean + more)
}

pub fn Model.is_balanced(self) -> Bool { @lean_range().0 <= @lean() <= @lean_range().1 }

// The tiles after the room is used, or none if that's refused.
pub fn Model.tiles_after_use(self, room: Room) -> Tiles? {
  if not @working.has(room) or @has_used(room) or @uses_left() == 0 { return none }
  if room is :boiler | :dynamo | :lookout | :ballast | :crane { return copy @tiles }

  var tiles = copy @tiles
  for other in @next_door(room) {
    edit tile = tiles[other]
    if room == :joinery {
      tile.weight = max(tile.weight - 1, (other.weight + 1) / 2)
    } else if room is :ballroom | :theatre | :kitchen
        and @working.has(other)
        and other.comfort > 0 {
      tile.cheer = min(tile.cheer + if room == :ballroom { 2 } else { 1 }, 4)
    }
  }

  if tiles == @tiles { none } else { tiles }
}

// Returns none if the move is refused.
pub fn Model.after(self, move: Move) -> Model? {
  if @ahead.is_empty() { return none }
  var tiles = copy @tiles
  match move {
    :drop(room) => {
      if room == :keep or not tiles.has(room) { return none }
      tiles.swap_remove(room)
    }
    :drop_stopped => {
      if @stopped().is_empty() { return none }
      for room in @stopped() { tiles.swap_remove(room) }
    }
    :shift(room, spot) => {
      if room == :keep or not tiles.has(room) { return none }
      if @shifts_left() == 0 or @room_at(spot) is not none { return none }
      tiles[room].spot = spot
    }
    :use(room) => tiles = try @tiles_after_use(room)
    :cross => {
      if @weight() > @max_weight() or not @is_balanced() { return none }
      return Model(tiles, @ahead[1..])
    }
  }

  next = Model(tiles, @ahead)
  if move is :shift(room, _) and not next.tiles.has(room) { return none }
  Model { ..next, since_peak: @since_peak + [move] }
}

const usable: [Room] = [
  :boiler,
  :dynamo,
  :lookout,
  :ballast,
  :crane,
  :joinery,
  :kitchen,
  :theatre,
  :ballroom,
]

fn any_spot(edit rng: random.Rng) -> Spot { Spot { column: rng.below(9), row: rng.below(5) } }

fn one_of(edit rng: random.Rng, rooms: [Room]) -> Room { rooms[rng.below(rooms.size)] }

// Comfort, less how far the castle is from being able to cross.
fn Model.promise(self) -> Int {
  (least, most) = @lean_range()
  @comfort() - max(least - @lean(), 0) - max(@lean() - most, 0) - max(@weight() - @max_weight(), 0)
}

fn Model.best_of(self, moves: [Move]) -> Move {
  copy moves.max_by(move => @after(move)?.promise() else -999) else panic("there are moves")
}

// Returns a move to try, which may be refused. Blind moves wreck the castle at the first peak, so
// most of these are the best of a few.
pub fn Model.some_move(self, edit rng: random.Rng) -> Move {
  aboard = @aboard()
  match rng.below(40) {
    0 => :drop(one_of(edit rng, Room.all))
    1 => :use(one_of(edit rng, Room.all))
    2 => :shift(one_of(edit rng, Room.all), any_spot(edit rng))
    3 => :cross
    4..=17 => :use(one_of(edit rng, usable))
    18..=23 =>
      @best_of(List.filled_by(12, _ => Move.shift(one_of(edit rng, aboard), any_spot(edit rng))))
    24 => :drop_stopped
    _ if @after(:cross) is not none => :cross
    else => @best_of(List.filled_by(10, _ => Move.drop(one_of(edit rng, aboard))))
  }
}
