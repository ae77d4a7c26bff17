// The line that guides the player while a course is being followed.
import extra/tui { Frame }
import ./app { Advice, App }
import ./course { Step }
import ./palette
import ./story

// The step's key, and what the step is.
fn hints(step: Step) -> (Char, Text) {
  match step.move {
    :drop(room) => ('d', "drop the {room.title}")
    :shift(room, _) => ('s', "shift the {room.title} {story.directions(step.entry().offset)}")
    :use(room) => ('u', "use the {room.title}")
    :cross => ('c', "cross {step.entry().mountain.name}")
  }
}

// It takes the row of the highest roofs, so that it never competes with a preview for space.
pub fn draw(edit frame: Frame, left: Int, row: Int, app: App) {
  some(Advice { course, is_followed: true }) = app.advice else return

  (key, deed) = hints(course.next_step())
  guidance = if app.is_step_ready() { "press {key}" } else { deed }
  line = "Navigator, step {course.done + 1} of {course.steps.size}: {guidance}."
  frame.put(0, row, " ".repeat(frame.columns), palette.plain)
  frame.put(left, row, line, palette.key)
}
