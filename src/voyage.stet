// A game from start to finish: the castle, the mountains ahead, and the log of the moves so far.
import random
import ./board { Offset, Spot }
import ./castle { Castle, is_cheered, is_planed, stand_alike }
import ./change { Change, tells_every_loss }
import ./deal
import ./mountains { Mountain, Route }
import ./refusals { Refusal }
import ./rooms { Room, use_of }
import ./tiles { are_neighbors }

pub const shifts_per_peak = 1
pub const uses_per_peak = 2

pub type Move = drop(Room) | drop_stopped | shift(Room, Spot) | use(Room) | cross

// One move in the log, with the mountain that lay ahead and the castle that the move left.
pub data Entry {
  move: Move,
  mountain: Mountain,
  castle: Frozen<Castle>,  // It's shared, since each preview copies the log.
  change: Change,

  // The rooms that the player threw overboard. Any others that have gone were cut off.
  thrown: List<Room>,

  // The rooms that had been used to help with that mountain, and no longer do.
  help_lost: List<Room>,

  // How far a shift took its room.
  offset: Offset,
}

pub fn Entry.cut_off(self) -> List<Room> {
  claim every room: Room {
    result.has(room) == (@change.gone.has(room) and not @thrown.has(room))
  }

  @change.gone.filter(room => not @thrown.has(room))
}

pub type Voyage {
  pub readonly route: Route,
  pub readonly castle: Castle,
  pub readonly crossed: Size = 0,
  pub readonly shifts_left: Size = shifts_per_peak,
  // The rooms that have been used since the last peak.
  pub readonly used: List<Room> = [],
  pub readonly log: List<Entry> = [],
}
  claim @crossed <= @route.mountains.size
  // Two rooms at most are used before a peak, and neither twice.
  claim @used.size <= 2
  claim if @used.size == 2 { @used[0] != @used[1] }
  // Shifts can't be saved up, and only the Crane gives more.
  claim @shifts_left <= if @used.has(:crane) { 3 } else { 1 }

pub fn Voyage.new(take route: Route, take castle: Castle) -> Voyage {
  claim result.crossed == 0 and result.shifts_left == 1 and result.used.is_empty()

  Voyage { route, castle }
}

pub fn Voyage.deal(seed: u32) -> Voyage {
  var rng = random.new(seed)
  route = Route.deal(edit rng)
  Voyage(route, deal.deal_castle(edit rng))
}

// Returns none once the castle has arrived.
pub fn Voyage.ahead(self) -> Mountain? { copy @route.mountains.get(@crossed) }

pub fn Voyage.has_arrived(self) -> Bool { @crossed == @route.mountains.size }

pub fn Voyage.uses_left(self) -> Size {
  claim result == 2 - @used.size

  uses_per_peak - @used.size
}

// Whether the room is helping with the next peak. It has to go on working until the castle is over.
pub fn Voyage.is_helping(self, room: Room) -> Bool {
  claim result
    == (room is :boiler | :dynamo | :lookout | :ballast and @used.has(room) and @castle.works(room))

  @used.has(room) and @castle.works(room) and use_of(room) is some(:lift(_) | :steady(_))
}

spec fn Voyage.help_from(self, room: Room, amount: Int) -> Int {
  if @used.has(room) and @castle.works(room) { amount } else { 0 }
}

// The tons that the castle may carry beyond the next mountain's limit.
pub fn Voyage.lift(self) -> Size {
  // **Each room helps only while it works,** whatever the other one does.
  claim result == @help_from(:boiler, 8) + @help_from(:dynamo, 5) + @help_from(:lookout, 3)

  @used.sum(room => if @is_helping(room) and use_of(room) is some(:lift(tons)) { tons } else { 0 })
}

// How far the castle may lean beyond what the weather allows, either way.
pub fn Voyage.leeway(self) -> Size {
  claim result == @help_from(:ballast, 15)

  @used.sum(room => if @is_helping(room) and use_of(room) is some(:steady(by)) { by } else { 0 })
}

pub fn Voyage.max_weight(self, mountain: Mountain) -> Int { mountain.limit + @lift() }

// The least and the most that the castle may lean.
pub fn Voyage.lean_range(self, mountain: Mountain) -> (Int, Int) {
  (mountain.weather.least_lean - @leeway(), mountain.weather.most_lean + @leeway())
}

pub fn Voyage.is_balanced_for(self, mountain: Mountain) -> Bool {
  (least, most) = @lean_range(mountain)
  least <= @castle.lean() <= most
}

pub spec fn Voyage.may_cross(self) -> Bool {
  @route.mountains.get(@crossed) is some(mountain)
    and @castle.weight() <= mountain.limit + @lift()
    and mountain.weather.least_lean <= @castle.lean() + @leeway()
    and @castle.lean() - @leeway() <= mountain.weather.most_lean
}

// A room has to work, and is used once at most. One that acts on its neighbors has to change one.
pub spec fn Voyage.may_use(self, room: Room) -> Bool {
  @castle.works(room) and not @used.has(room) and @used.size < 2 and match room {
    :boiler | :dynamo | :lookout | :ballast | :crane => true
    :joinery => any other: Room { @castle.can_plane(room, other) }
    :ballroom | :theatre | :kitchen => any other: Room { @castle.can_cheer(room, other) }
    else => false
  }
}

// Whether `after` is the castle that using the room leaves. The amounts are those in NOTES.md.
pub spec fn is_left_by_use(before: Castle, after: Castle, room: Room) -> Bool {
  match room {
    :joinery => is_planed(before, after, room)
    :ballroom => is_cheered(before, after, room, 2)
    :theatre | :kitchen => is_cheered(before, after, room, 1)
    else => identical(after, before)
  }
}

// Returns the voyage as it would be after the move. The preview is the last entry of that voyage's
// log, and to make the move is to keep that voyage, so the two can't differ.
pub fn Voyage.after(self, move: Move) -> Voyage {
  // **A mountain is crossed exactly when the castle is light enough and balanced.**
  claim if move is :cross { succeeds == @may_cross() }
  claim if succeeds {
    result.crossed == @crossed + if move is :cross { 1 } else { 0 }
  }

  claim if succeeds { result.route == @route }
  claim if succeeds and move is :cross { identical(result.castle, @castle) }

  // Until it arrives, any room but the keep can be dropped.
  claim if move is :drop(room) {
    succeeds == (not @has_arrived() and @castle.has(room) and room != :keep)
  }

  // The stopped rooms can be dropped together whenever there are any.
  claim if move is :drop_stopped {
    succeeds == (not @has_arrived() and not @castle.stopped().is_empty())
  }

  // **A shift or a use is never refused without cause, or allowed without one to spend.**
  claim if move is :shift(room, _) and (room == :keep or not @castle.has(room)) { fails }
  claim if move is :shift(room, spot) and @castle.without(room) returns rest {
    succeeds
      == (not @has_arrived()
        and @shifts_left > 0
        and @castle.room_at(spot) is none
        and not rest.is_clear_of(spot))
  }

  claim if move is :use(room) { succeeds == (not @has_arrived() and @may_use(room)) }

  // Each peak brings one shift and two uses, and the Crane gives two more shifts.
  claim if succeeds {
    result.shifts_left == match move {
      :cross => 1
      :shift(_, _) => @shifts_left - 1
      :use(:crane) => @shifts_left + 2
      :use(_) | :drop(_) | :drop_stopped => @shifts_left
    }
  }

  claim if succeeds {
    match move {
      :cross => result.used.is_empty()
      :use(room) => result.used == @used + [room]
      :shift(_, _) | :drop(_) | :drop_stopped => result.used == @used
    }
  }

  claim if succeeds and move is :drop(room) { identical(result.castle, @castle.without(room)) }
  claim if succeeds and move is :drop_stopped {
    identical(result.castle, @castle.without_stopped())
      and result.log[@log.size].thrown == @castle.stopped()
  }

  claim if succeeds and move is :shift(room, spot) {
    identical(result.castle, @castle.shifted(room, spot))
  }

  claim if succeeds and move is :use(room) { is_left_by_use(@castle, result.castle, room) }

  // **The log gains one entry, which tells every loss.**
  claim if succeeds {
    result.log.size == @log.size + 1
      and identical(result.log[..@log.size], @log[..])
      and result.log[@log.size].move == move
      and tells_every_loss(result.log[@log.size].change, @castle, result.castle)
  }

  // The entry's totals are the real ones, and its words are worked out from the real castle.
  claim if succeeds and result.log.last() is some(entry) {
    entry.change.weight_lost == @castle.weight() - result.castle.weight()
      and entry.change.comfort_lost == @castle.comfort() - result.castle.comfort()
      and identical(entry.castle.value, result.castle)
      and entry.mountain == @route.mountains[@crossed]
  }

  // A shift's entry has the way from the room's old square to its new one.
  claim if succeeds and move is :shift(room, spot) {
    (from, way) = (@castle.tiles[room].spot, result.log[@log.size].offset)
    from.column + way.right == spot.column and from.row + way.down == spot.row
  }

  // The rooms that stop helping with the peak are named too, and no others.
  claim if succeeds and move is not :cross {
    every room: Room {
      result.log[@log.size].help_lost.has(room)
        == (@is_helping(room) and not result.is_helping(room))
    }
  }

  mountain = @ahead() else fail Refusal.arrived
  var next = copy self, thrown = List<Room>(), offset = Offset {}
  match move {
    :drop(room) => (next.castle, thrown) = (@castle.without(room), [room])
    :drop_stopped => (next.castle, thrown) = (@castle.without_stopped(), @castle.stopped())
    :shift(room, spot) => {
      if @shifts_left == 0 { fail Refusal.no_shifts }
      next.castle = @castle.shifted(room, spot)
      next.shifts_left -= 1
      offset = @castle.tiles[room].spot.offset_to(spot)
    }
    :use(room) => next.use(room)
    :cross => {
      if @castle.weight() > @max_weight(mountain) { fail Refusal.too_heavy }
      if not @is_balanced_for(mountain) { fail Refusal.lopsided }
      next.crossed += 1
      next.shifts_left = shifts_per_peak
      next.used = []
    }
  }

  change = Change.between(@castle, next.castle)
  help_lost = @used.filter(room => @is_helping(room) and not next.castle.works(room))
  next.log.push(Entry {
    move,
    mountain,
    castle: Frozen.of(next.castle),
    change,
    thrown,
    help_lost,
    offset,
  })

  next
}

pub fn Voyage.allows(self, move: Move) -> Bool {
  _ = @after(move) catch _ { return false }
  true
}

fn Voyage.use(edit self, room: Room) {
  claim succeeds == (old self).may_use(room)
  claim if succeeds { is_left_by_use(old @castle, @castle, room) }

  if not @castle.has(room) { fail Refusal.not_aboard }
  use = use_of(room) else fail Refusal.no_use
  if not @castle.works(room) { fail Refusal.not_working }
  if @used.has(room) { fail Refusal.used_already }
  if @uses_left() == 0 { fail Refusal.no_uses }

  match use {
    :lift(_) | :steady(_) => {}
    :hoist(shifts) => @shifts_left += shifts
    :plane => @refit(@castle.planed_around(room))
    :cheer(cheer) => @refit(@castle.cheered_around(room, cheer))
  }

  @used.push(room)
}

fn Voyage.refit(edit self, take castle: Castle) {
  if castle.tiles == @castle.tiles { fail Refusal.nothing_to_do }
  @castle = castle
}

// **A use harms no room.** None falls, moves, stops, gains weight or loses comfort, and only those
// next door change at all. Making them lighter can still unbalance the castle.
pub proof fn use_harms_no_room(before: Castle, after: Castle, used: Room, room: Room) {
  require is_left_by_use(before, after, used)
  claim stand_alike(before, after)
  claim if before.has(room) { after.tiles[room].weight <= before.tiles[room].weight }
  claim after.comfort_of(room) >= before.comfort_of(room)
  claim are_neighbors(before.tiles, used, room) or after.tiles.get(room) == before.tiles.get(room)

  proof castle.more_cheer_is_no_less_comfort(before, after, room)
}

// **You're never stuck.** Every other room can be dropped, and the bare keep clears any mountain.
pub proof fn bare_keep_crosses(voyage: Voyage) {
  require not voyage.has_arrived() and voyage.castle.tiles.size == 1
  claim voyage.may_cross()
}

// **No help from a dead room.** With no used room still working, the card's own limits apply.
pub proof fn only_working_rooms_help(voyage: Voyage) {
  require every room in voyage.used { not voyage.castle.works(room) }
  claim voyage.lift() == 0 and voyage.leeway() == 0
}

// Returns none until the castle has arrived.
pub fn Voyage.score(self) -> Int? {
  // **Only what arrives is scored.**
  claim (result is not none) == @has_arrived()
  claim if result is some(score) {
    score == Room.all.sum(room => if @castle.has(room) and @castle.works(room) {
      @castle.comfort_of(room)
    } else {
      0
    })
  }

  if @has_arrived() { @castle.comfort() } else { none }
}
