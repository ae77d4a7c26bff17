// A game from start to finish: the castle, the mountains ahead, and the log of the moves so far.
import random
import ./board { Spot }
import ./castle { Castle }
import ./change { Change, tells_every_loss }
import ./deal
import ./mountains { Mountain, Route }
import ./refusals { Refusal }
import ./rooms { Room }

pub const shifts_per_peak = 1

pub type Move = drop(Room) | shift(Room, Spot) | cross

// One move in the log, with the mountain that lay ahead and the castle that the move left.
pub data Entry { move: Move, mountain: Mountain, castle: Castle, change: Change }

pub type Voyage {
  pub readonly route: Route,
  pub readonly castle: Castle,
  pub readonly crossed: Size = 0,
  pub readonly shifts_left: Size = shifts_per_peak,
  pub readonly log: List<Entry> = [],
}
  claim @crossed <= @route.mountains.size

pub fn Voyage.new(take route: Route, take castle: Castle) -> Voyage { Voyage { route, castle } }

pub fn Voyage.deal(seed: u32) -> Voyage {
  var rng = random.new(seed)
  route = Route.deal(edit rng)
  Voyage(route, deal.deal_castle(edit rng))
}

// Returns none once the castle has arrived.
pub fn Voyage.ahead(self) -> Mountain? { copy @route.mountains.get(@crossed) }

pub fn Voyage.has_arrived(self) -> Bool { @crossed == @route.mountains.size }

pub spec fn Voyage.may_cross(self) -> Bool {
  @route.mountains.get(@crossed) is some(mountain)
    and @castle.weight() <= mountain.limit
    and mountain.weather.least_lean <= @castle.lean() <= mountain.weather.most_lean
}

// Returns the voyage as it would be after the move. The preview is the last entry of that voyage's
// log, and to make the move is to keep that voyage, so the two can't differ.
pub fn Voyage.after(self, move: Move) -> Voyage {
  // **A mountain is crossed exactly when the castle is light enough and balanced.**
  claim if move is :cross { succeeds == @may_cross() }
  claim if succeeds {
    result.crossed == @crossed + if move is :cross { 1 } else { 0 }
  }

  claim if succeeds { result.route == @route }
  claim if succeeds and move is :cross { identical(result.castle, @castle) }

  // Until it arrives, any room but the keep can be dropped.
  claim if move is :drop(room) {
    succeeds == (not @has_arrived() and @castle.has(room) and room != :keep)
  }

  // **The log gains one entry, which tells every loss.**
  claim if succeeds {
    result.log.size == @log.size + 1
      and identical(result.log[..@log.size], @log[..])
      and result.log[@log.size].move == move
      and tells_every_loss(result.log[@log.size].change, @castle, result.castle)
  }

  mountain = @ahead() else fail Refusal.arrived
  var next = copy self
  match move {
    :drop(room) => next.castle = @castle.without(room)
    :shift(room, spot) => {
      if @shifts_left == 0 { fail Refusal.no_shifts }
      next.castle = @castle.shifted(room, spot)
      next.shifts_left -= 1
    }
    :cross => {
      if @castle.weight() > mountain.limit { fail Refusal.too_heavy }
      if not mountain.weather.allows(@castle.lean()) { fail Refusal.lopsided }
      next.crossed += 1
      next.shifts_left = shifts_per_peak
    }
  }

  change = Change.between(@castle, next.castle)
  next.log.push(Entry { move, mountain, castle: next.castle, change })
  next
}

// **You're never stuck.** Every other room can be dropped, and the bare keep clears any mountain.
pub proof fn bare_keep_crosses(voyage: Voyage) {
  require not voyage.has_arrived() and voyage.castle.tiles.size == 1
  claim voyage.may_cross()
}

// Returns none until the castle has arrived.
pub fn Voyage.score(self) -> Int? {
  if @has_arrived() { @castle.comfort() } else { none }
}
