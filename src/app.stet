// What the player is doing with the voyage. This module knows nothing about the screen.
part navigator

import ./board { Spot, keep_spot }
import ./course { Course }
import ./course_move { CourseMove }
import ./refusals { Refusal }
import ./rooms { Room }
import ./voyage { Move, Voyage }

pub type Page = castle | log | rules | course

// What the player has to say yes to. The first three can't be undone, and the last is the warning
// that dropping the stopped rooms would cut off working ones.
pub type Question = quit | new_deal | cross | drop_stopped

// The rooms that the last move lost, where they stood, and for how many beats they've been falling.
pub data Fall { rooms: List<(Room, Spot)>, beats: Size = 0 }

const beats_to_fall = 14

pub type App {
  pub readonly seed: u32,
  pub readonly voyage: Voyage,
  pub page: Page = :castle,
  pub readonly cursor: Spot = keep_spot,

  // The room that's being shifted. It stays where it is until it's put down.
  pub readonly carried: Room? = none,

  // While there's a question, the next key only answers it.
  pub readonly question: Question? = none,

  // Why the last key did nothing, if it was refused.
  pub readonly notice: Text = "",

  pub readonly fall: Fall? = none,

  // The navigator's advice, if it has been asked for and still applies.
  pub readonly advice: Advice? = none,

  // The peaks before which the navigator was asked. It's not in the voyage, so undo leaves it
  // alone.
  pub readonly asked: Set<Size> = Set(),

  // The voyage before each of the moves since the last peak.
  earlier: List<Voyage> = [],
}
  // Undo never takes the castle back over a mountain.
  claim every before in @earlier { before.crossed == @voyage.crossed }
  // **The advice is never stale.** Its next step starts from the voyage as it is now.
  claim if @advice is some(Advice { course, .. }) {
    identical(course.steps[course.done].before, @voyage)
  }
  // **Every move is remembered for undo,** and nothing but a move or an undo changes the voyage.
  claim every method except [undo] {
    if @voyage.log.size == old @voyage.log.size {
      identical(@voyage, old @voyage) and identical(@earlier, old @earlier)
    } else if @voyage.crossed == old @voyage.crossed {
      @voyage.log.size == old @voyage.log.size + 1
        and identical(@earlier, old @earlier + [old @voyage])
    } else {
      @voyage.crossed == old @voyage.crossed + 1 and @earlier.is_empty()
    }
  }
  // Nothing but asking changes the record of it, not even an undo.
  claim every method except [ask_navigator] { identical(@asked, old @asked) }

// It's short enough to read off the screen and tell to a friend.
pub fn random_seed() -> u32 { u32(Random.below(100_000)) }

// The cursor starts on the room that everyone is thinking about.
pub fn App.new(seed: u32) -> App {
  voyage = Voyage.deal(seed)
  App { seed, cursor: voyage.castle.tiles[:ballroom].spot, voyage }
}

pub fn App.is_under_way(self) -> Bool { not @voyage.log.is_empty() and not @voyage.has_arrived() }

pub fn App.selected(self) -> Room? { @voyage.castle.room_at(@cursor) }

// The move that the screen is previewing.
pub fn App.pending(self) -> Move? {
  if @carried is some(room) { :shift(room, @cursor) } else { :drop(try @selected()) }
}

// The voyage as it would be after the pending move, if that can be made.
pub fn App.preview(self) -> Voyage? {
  @voyage.after(try @pending()) catch _ { none }
}

// The voyage as it would be after using the chosen room, if that can be done.
pub fn App.use_preview(self) -> Voyage? {
  @voyage.after(:use(try @selected())) catch _ { none }
}

pub fn App.is_warned(self) -> Bool { @question == :drop_stopped }

// The voyage as it would be after dropping the stopped rooms, while the player is warned of that.
pub fn App.warning(self) -> Voyage? {
  if not @is_warned() { return none }
  @voyage.after(:drop_stopped) catch _ { none }
}

pub fn App.open_question(edit self, question: Question) { @question = question }

pub fn App.close_question(edit self) { @question = none }

pub fn App.move_cursor(edit self, right: i8, down: i8) {
  @notice = ""
  if @cursor.moved(right, down) is some(spot) { @cursor = spot }
}

pub spec fn App.has_just_made(self, move: Move, before: Voyage) -> Bool {
  @voyage.log.size == before.log.size + 1 and @voyage.log[before.log.size].move == move
}

// Drops the chosen room, or puts down the one that's being carried.
pub fn App.drop_or_put_down(edit self) {
  // **What you see is what you get.**
  claim identical(@voyage, (old self).preview() else old @voyage)

  // **It acts where the cursor is,** and any room there but the keep does go overboard.
  claim if old @carried is none and not (old @voyage).has_arrived() {
    every room, tile in (old @voyage).castle.tiles {
      if tile.spot == old @cursor and room != :keep { @has_just_made(:drop(room), old @voyage) }
    }
  }

  claim if old @carried is some(room) and @voyage.log.size != old @voyage.log.size {
    @has_just_made(:shift(room, old @cursor), old @voyage)
  }

  move = @pending() else return @refuse(no_room)
  @play(move)
}

pub fn App.pick_up(edit self) {
  // A room that could be shifted can be picked up.
  claim if @selected() is some(room) and room != :keep and @voyage.shifts_left > 0 {
    @voyage.has_arrived() or @carried == room
  }

  room = @selected() else return @refuse(no_room)
  if @voyage.has_arrived() { return @refuse(Refusal.arrived.message) }
  if room == :keep { return @refuse(Refusal.keep_stays.message) }
  if @voyage.shifts_left == 0 { return @refuse(Refusal.no_shifts.message) }
  @carried = room
  @notice = ""
}

pub fn App.put_back(edit self) {
  if @carried is some(room) { @cursor = @voyage.castle.tiles[room].spot }
  @carried = none
  @notice = ""
}

pub fn App.use(edit self) {
  claim identical(@voyage, (old self).use_preview() else old @voyage)
  claim every room, tile in (old @voyage).castle.tiles {
    if tile.spot == old @cursor
        and (old @voyage).may_use(room)
        and not (old @voyage).has_arrived() {
      @has_just_made(:use(room), old @voyage)
    }
  }

  room = @selected() else return @refuse(no_room)
  @play(:use(room))
}

// A stopped room gives nothing, so this has a knock-on loss only if it cuts off a working one. That
// has to be seen first, and so takes a second call.
pub fn App.drop_stopped(edit self) {
  // **It never spends a shift or a use,** and leaves the cursor where it was.
  claim @voyage.shifts_left == old @voyage.shifts_left and @voyage.used == old @voyage.used
  claim @cursor == old @cursor

  // **No working room is lost without a warning,** and then the move is the one that was previewed.
  claim (old self).is_warned() or every room: Room {
    if (old @voyage).castle.works(room) { @voyage.castle.has(room) }
  }

  claim if (old self).warning() is some(previewed) { identical(@voyage, previewed) }

  // If the rules allow the move, it's made at once unless it would cut off a working room.
  claim if (old @voyage).after(:drop_stopped) returns next {
    if every room: Room {
      not (old @voyage).castle.works(room) or next.castle.has(room)
    } {
      identical(@voyage, next)
    } else {
      (old self).is_warned() or @is_warned() and identical(@voyage, old @voyage)
    }
  }

  next = @voyage.after(:drop_stopped) catch refusal { return @refuse(refusal.message) }
  cut_off = next.log[@voyage.log.size].cut_off()
  prove every room: Room {
    cut_off.has(room) == (@voyage.castle.works(room) and not next.castle.has(room))
  }

  prove cut_off.is_empty() or cut_off.has(cut_off[0])
  if @is_warned() or cut_off.is_empty() { return @play(:drop_stopped) }
  @open_question(:drop_stopped)
  @notice = ""
}

pub fn App.cross(edit self) {
  claim @voyage.crossed == old @voyage.crossed + if (old @voyage).may_cross() { 1 } else { 0 }

  @play(:cross)
}

// A crossing straight after another may be a doubled key, and would waste a shift and two uses.
pub fn App.cross_unless_hasty(edit self) {
  is_hasty =
    @voyage.log.last()?.move == :cross and @voyage.castle.tiles.size > 1 and @step() != :cross
  if not is_hasty or not @voyage.allows(:cross) { return @cross() }
  @open_question(:cross)
  @notice = ""
}

pub fn App.undo(edit self) {
  claim @voyage.crossed == old @voyage.crossed

  // **Undo gives back exactly the voyage before the last move,** and keeps the ones before that.
  claim if (old @earlier).is_empty() {
    identical(@voyage, old @voyage) and @earlier.is_empty()
  } else {
    identical(@earlier + [@voyage], old @earlier)
  }

  @voyage = @earlier.pop() else return @refuse("There's nothing to undo since the last peak.")
  @fall = none
  @carried = none
  @notice = ""
  @advice = none
}

pub fn App.keep_falling(edit self) {
  edit fall = @fall else return
  fall.beats += 1
  if fall.beats >= beats_to_fall { @fall = none }
}

const no_room = "There's no room there."

fn App.refuse(edit self, why: Str) { @notice = why }

fn App.play(edit self, move: Move) {
  claim if (old @voyage).after(move) returns next { identical(@voyage, next) }

  // Only readying a course's next step moves the cursor.
  claim (old self).step()?.as_move() == move or @cursor == old @cursor

  // **A step gives just the voyage that the course showed,** and so its log too.
  claim if old @advice is some(Advice { course, .. })
      and course.next_step().move.as_move() == move {
    identical(@voyage, course.next_step().after)
  }

  // The following then goes on with the next step of the same course.
  claim if (old self).step()?.as_move() == move
      and move is not :cross
      and old @advice is some(was) {
    @advice is some(now)
      and now.is_followed
      and identical(now.course.steps, was.course.steps)
      and now.course.done == was.course.done + 1
  }

  next = @voyage.after(move) catch refusal { return @refuse(refusal.message) }
  lost = @voyage.castle.tiles.filter((room, _) => not next.castle.has(room))
  if not lost.is_empty() {
    @fall = Fall { rooms: lost.map((room, tile) => (room, tile.spot)) }
  }

  @earlier.push(replace(edit @voyage, next))
  if move is :cross { @earlier.clear() }
  @question = none
  @carried = none
  @notice = ""
  @advice = @advice?.after(move)
  @ready_step()
}
