// The navigator's sketch of a voyage: the same rules on bits and arrays, with no log, so that a
// search can try a million moves. It only proposes moves, and `Voyage.after` decides.
import ./board { Spot, keep_spot }
import ./course_move { CourseMove }
import ./mountains { Mountain }
import ./rooms { Room, Supply, likes, max_cheer, neighbor_bonus, use_of }
import ./voyage { Voyage, shifts_per_peak, uses_per_peak }

// A set of squares, with a bit for each. A spare bit ends each row, so that no step wraps round.
type Squares = u64

const stride = board.columns + 1
const room_count = Room.all.size
const supply_count = Supply.all.size

fn square_of(spot: Spot) -> Squares { u64(1) << (spot.row * stride + spot.column) }

fn around(squares: Squares) -> Squares {
  (squares <<% 1) | (squares >> 1) | (squares <<% stride) | (squares >> stride)
}

const spots: List<Spot> = List.filled_by(board.rows * board.columns, i => Spot {
  column: i % board.columns,
  row: i / board.columns,
})

fn squares_within(steps: Int, bit: Int) -> Squares {
  var squares = u64(1) << bit
  for _ in 0..steps { squares |= around(squares) & whole_board }
  squares
}

const whole_board: Squares = u64(spots.sum(spot => Int(square_of(spot))))

// The squares that are near each bit, for each number of steps.
const within_steps: List<List<Squares>> = List.filled_by(
  board.rows + board.columns,
  steps => List.filled_by(board.rows * stride, bit => squares_within(steps, bit)),
)

const givers: List<Room> = Room.all.filter(room => room.gives is not none)

// A room that has gone is on this bit, which isn't on the board.
const overboard: u8 = 63

// The arrays have an item for each room.
pub type Sketch {
  bits: [u8; room_count] = [overboard; room_count],
  weights: [u8; room_count] = [0; room_count],
  cheer: [u8; room_count] = [0; room_count],
  used: [Bool; room_count] = [false; room_count],
  built: Squares = 0,
  working: Squares = 0,
  // For each supply, the squares whose rooms need it. It means nothing outside `built`.
  needy: [Squares; supply_count] = [0; supply_count],
  pub readonly shifts_left: Int,
  pub readonly uses_left: Int,
  pub readonly weight: Int = 0,
  pub readonly lean: Int = 0,
  pub readonly comfort: Int = 0,
}

pub fn Sketch.of(voyage: Voyage) -> Sketch {
  var sketch = Sketch { shifts_left: voyage.shifts_left, uses_left: voyage.uses_left() }
  for room in voyage.used { sketch.used[Int(room)] = true }
  for room, tile in voyage.castle.tiles {
    sketch.place(room, square_of(tile.spot))
    sketch.weights[Int(room)] = u8(tile.weight)
    sketch.cheer[Int(room)] = u8(tile.cheer)
  }

  sketch.settle()
  sketch
}

fn Sketch.square(self, room: Room) -> Squares { u64(1) << @bits[Int(room)] }

fn Sketch.is_on(self, room: Room, squares: Squares) -> Bool {
  ((squares >> @bits[Int(room)]) & 1) == 1
}

pub fn Sketch.has(self, room: Room) -> Bool { @is_on(room, @built) }

pub fn Sketch.works(self, room: Room) -> Bool { @is_on(room, @working) }

// The free squares that touch the castle.
pub fn Sketch.free_spots(self) -> List<Spot> {
  free = around(@built) & ~@built
  spots.filter(spot => (square_of(spot) & free) != 0)
}

fn Sketch.place(edit self, room: Room, square: Squares) {
  @built = (@built & ~@square(room)) | square
  @bits[Int(room)] = u8(square.trailing_zeros())
  for edit squares in @needy { squares &= ~square }
  for supply in room.needs { @needy[Int(supply)] |= square }
}

fn Sketch.attached(self) -> Squares {
  var held = square_of(keep_spot)
  loop {
    more = held | (around(held) & @built)
    if more == held { return held }
    held = more
  }
}

// Starts with the rooms that need nothing, and follows their supplies outwards.
fn Sketch.supplied(self) -> Squares {
  var lacking = @needy, working = u64(0)
  loop {
    var started = @built & ~working
    for squares in lacking { started &= ~squares }
    if started == 0 { return working }
    working |= started
    for giver in givers {
      if @is_on(giver, started) and giver.gives is some(supply) {
        lacking[Int(supply)] &= ~within_steps[giver.reach][@bits[Int(giver)]]
      }
    }
  }
}

// Lets whatever is cut off fall, and works out what works and the totals.
fn Sketch.settle(edit self) {
  @built = @attached()
  @working = @supplied()
  var weight = 0, lean = 0, comfort = 0
  for i, room in Room.all {
    if not @has(room) {
      @bits[i] = overboard
      continue
    }

    weight += @weights[i]
    lean += Int(@weights[i]) * (Int(@bits[i]) % stride - keep_spot.column)
    if @works(room) {
      next_door = around(@square(room)) & @working
      liked = likes(room).count(other => @is_on(other, next_door))
      comfort += Int(room.comfort) + @cheer[i] + neighbor_bonus * liked
    }
  }

  (@weight, @lean, @comfort) = (weight, lean, comfort)
}

// The tons and the lean by which the castle would fail to cross.
pub fn Sketch.excess(self, peak: Mountain) -> (Int, Int) {
  var lift = 0, leeway = 0
  for room in helpers {
    if not @used[Int(room)] or not @works(room) { continue }
    if use_of(room) is some(:lift(tons)) { lift += tons }
    if use_of(room) is some(:steady(by)) { leeway += by }
  }

  too_far = max(peak.weather.least_lean - @lean, @lean - peak.weather.most_lean)
  (max(@weight - peak.limit - lift, 0), max(too_far - leeway, 0))
}

// The rooms whose use helps with the next peak, and does nothing else.
pub const helpers: List<Room> = Room.all.filter(room => use_of(room) is some(:lift(_) | :steady(_)))

// Returns none if the move isn't allowed before this peak. Many of the search's moves aren't, so
// each kind copies the sketch only after its first refusals.
pub fn Sketch.after(self, move: CourseMove, peak: Mountain) -> Sketch? {
  match move {
    :drop(room) => @after_drop(room)
    :shift(room, spot) => @after_shift(room, spot)
    :use(room) => @after_use(room)
    :cross => @after_crossing(peak)
  }
}

fn Sketch.after_drop(self, room: Room) -> Sketch? {
  if room == :keep or not @has(room) { return none }

  var next = self
  next.built &= ~@square(room)
  next.settle()
  next
}

fn Sketch.after_shift(self, room: Room, spot: Spot) -> Sketch? {
  if room == :keep or not @has(room) { return none }
  if @shifts_left == 0 or (@built & square_of(spot)) != 0 { return none }

  var next = self
  next.shifts_left -= 1
  next.place(room, square_of(spot))
  next.settle()
  if next.has(room) { next } else { none }
}

fn Sketch.after_crossing(self, peak: Mountain) -> Sketch? {
  if @excess(peak) != (0, 0) { return none }
  Sketch {
    ..self,
    used: [false; room_count],
    shifts_left: shifts_per_peak,
    uses_left: uses_per_peak,
  }
}

fn Sketch.after_use(self, room: Room) -> Sketch? {
  use = try use_of(room)
  if @uses_left == 0 or @used[Int(room)] or not @works(room) { return none }

  var next = self
  next.used[Int(room)] = true
  next.uses_left -= 1
  next_door = around(@square(room))
  match use {
    :lift(_) | :steady(_) => return next
    :hoist(shifts) => return Sketch { ..next, shifts_left: @shifts_left + shifts }
    :plane => for i, other in Room.all {
      if @is_on(other, next_door) and @weights[i] > other.weight.ceil_div(2) {
        next.weights[i] -= 1
      }
    }
    :cheer(cheer) => for i, other in Room.all {
      if @is_on(other, next_door & @working) and other.comfort > 0 {
        next.cheer[i] = min(@cheer[i] + cheer, max_cheer)
      }
    }
  }

  next.settle()
  if next.weight == @weight and next.comfort == @comfort { none } else { next }
}
