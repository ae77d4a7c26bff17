// What the player is doing with the voyage. This module knows nothing about the screen.
import ./board { Spot, keep_spot }
import ./rooms { Room }
import ./voyage { Move, Voyage }

pub type App {
  pub readonly seed: u32,
  pub readonly voyage: Voyage,
  pub readonly cursor: Spot = keep_spot,

  // Why the last key did nothing, if it was refused.
  pub readonly notice: Text = "",
}

// It's short enough to read off the screen and tell to a friend.
pub fn random_seed() -> u32 { u32(Random.below(100_000)) }

// The cursor starts on the room that everyone is thinking about.
pub fn App.new(seed: u32) -> App {
  voyage = Voyage.deal(seed)
  App { seed, cursor: voyage.castle.tiles[:ballroom].spot, voyage }
}

pub fn App.selected(self) -> Room? { @voyage.castle.room_at(@cursor) }

// The voyage as it would be after dropping the chosen room, if that can be done.
pub fn App.preview(self) -> Voyage? {
  @voyage.after(:drop(try @selected())) catch _ { none }
}

pub fn App.move_cursor(edit self, right: i8, down: i8) {
  @notice = ""
  if @cursor.moved(right, down) is some(spot) { @cursor = spot }
}

pub fn App.drop(edit self) {
  room = @selected() else return @refuse(no_room)
  @play(:drop(room))
}

pub fn App.can_cross(self) -> Bool {
  _ = @voyage.after(:cross) catch _ { return false }
  true
}

pub fn App.cross(edit self) { @play(:cross) }

const no_room = "There's no room there."

fn App.refuse(edit self, why: Str) { @notice = why }

fn App.play(edit self, move: Move) {
  @voyage = @voyage.after(move) catch refusal { return @refuse(refusal.message) }
  @notice = ""
}
