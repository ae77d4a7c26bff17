// What the screen shows, and what each key does.
import extra/term_ui as ui
import extra/tui { Frame, Key }
import ./app { App }
import ./castle_art { Grid }
import ./palette
import ./panel

// The game is drawn at this width, in the middle of the terminal.
const width = 80
const least_height = 24

// This runs again after every key or timer, so change the state only inside a handler, such as
// `if ui.is_pressed(…)` or `if ui.every(…)`.
pub fn show(edit app: App) {
  ui.intercept_keys(event => {
    :key(key, :plain) = event else return false
    press(edit app, key)
    true
  })

  ui.canvas((edit frame) => draw(edit frame, app))
}

fn press(edit app: App, key: Key) {
  match key {
    :left | :char('h') => app.move_cursor(-1, 0)
    :right | :char('l') => app.move_cursor(1, 0)
    :up | :char('k') => app.move_cursor(0, -1)
    :down | :char('j') => app.move_cursor(0, 1)
    :char('d') => app.drop()
    :char('q') => ui.quit()
    else => {}
  }
}

fn draw(edit frame: Frame, app: App) {
  for row in 0..frame.rows { frame.put(0, row, " ".repeat(frame.columns), palette.plain) }
  if frame.columns < width or frame.rows < least_height {
    frame.put(0, 0, "Please enlarge the terminal", palette.plain)
    frame.put(0, 1, "to {width} by {least_height}.", palette.plain)
    return
  }

  left = (frame.columns - width) / 2
  grid = Grid { left, top: 4, tile_height: 2 }
  next = app.preview() else copy app.voyage
  castle_art.draw_castle(edit frame, grid, app.voyage.castle, next.castle, app.cursor)
  panel.draw_panel(edit frame, left + 1, 17, width - 2, app)
  frame.put(left + 1, 23, "arrows choose  d drop  q quit", palette.faint)
}
