// Asking the navigator for a course, and following it a step at a time.
part of app

// A course that the navigator has given, and whether the player has taken it up.
pub data Advice { course: Course, is_followed: Bool = false }

// Advice outlasts a move only if it's being followed, and the move is its next step.
fn Advice.after(self, move: Move) -> Advice? {
  if not @is_followed { return none }
  Advice { course: try @course.after(move), is_followed: true }
}

pub fn App.ask_navigator(edit self) {
  // **Asking changes nothing** in the voyage or in what can be undone, and moves nothing.
  claim identical(@voyage, old @voyage) and identical(@earlier, old @earlier)
  claim @cursor == old @cursor and @carried == old @carried

  if @voyage.has_arrived() or @carried is not none and not @carries_for_navigator() { return }
  if @advice is none { @advice = Advice { course: Course.plot(@earlier, @voyage) } }
  @asked.add(@voyage.crossed)
  @page = :course
}

pub fn App.follow(edit self) {
  @page = :castle
  if edit @advice is some(advice) { advice.is_followed = true }
  @notice = ""
  @ready_step()
}

pub fn App.stop_following(edit self) { @advice = none }

pub fn App.is_following(self) -> Bool { @advice is some(advice) and advice.is_followed }

// The next step of the course that's being followed.
pub fn App.step(self) -> CourseMove? {
  if @is_following() { @advice?.course.next_step().move } else { none }
}

fn App.ready_step(edit self) {
  move = @step() else return
  match move {
    :drop(room) | :use(room) => (@carried, @cursor) = (none, @voyage.castle.tiles[room].spot)
    :shift(room, spot) => (@carried, @cursor) = (room, spot)
    :cross => @carried = none
  }
}

// Whether the step's ordinary key would make it now.
pub fn App.is_step_ready(self) -> Bool {
  move = @step() else return false
  @question is none and match move {
    :drop(_) | :shift(_, _) => @pending() == move.as_move()
    :use(room) => @carried is none and @selected() == room
    :cross => @carried is none
  }
}

// Whether the navigator picked up the room that's being carried.
pub fn App.carries_for_navigator(self) -> Bool {
  @step() is some(:shift(room, _)) and @carried == room
}
