// What the screen shows, and what each key does.
import extra/term_ui as ui
import extra/tui { Frame, Key, Mods }
import ./app { App, Question, random_seed }
import ./balloon
import ./board
import ./cards
import ./castle_art { Grid }
import ./navigator_line
import ./pages
import ./palette
import ./panel

// The game is drawn at this width, in the middle of the terminal.
const width = 80
const least_height = 24

// This runs again after every key or timer, so change the state only inside a handler, such as
// `if ui.is_pressed(…)` or `if ui.every(…)`.
pub fn show(edit app: App) {
  ui.with_size((columns, rows) => {
    // No move can be made while its preview can't be seen.
    if columns < width or rows < least_height {
      ui.text("Please enlarge the terminal to {width} by {least_height}, or press q to quit.")
      if ui.is_pressed(:char('q')) { ui.quit() }
      return
    }

    ui.intercept_keys(event => {
      :key(key, mods) = event else return false
      take_key(edit app, key, mods)
    })

    if app.fall is not none and ui.every("fall", 45ms) { app.keep_falling() }
    match app.page {
      :castle => ui.canvas((edit frame) => draw(edit frame, app))
      :log => pages.show_log(app.seed, app.voyage, app.asked.size)
      :rules => pages.show_rules()
      :course => pages.show_course(app.advice?.course else panic("its page opens with a course"))
    }
  })
}

spec fn is_just_over_a_peak(app: App) -> Bool {
  app.voyage.log.last()?.move == :cross and not app.is_following()
}

// Returns false to pass the key on.
fn take_key(edit app: App, key: Key, mods: Mods) -> Bool {
  // **A key with Alt never changes the castle or the log.**
  claim if mods.has_alt { identical(app.voyage, old app.voyage) }
  claim if mods.has_alt {
    app.page == old app.page
      and app.carried == old app.carried
      and app.is_following() == (old app).is_following()
  }

  // **Pressing only c crosses one peak at most,** unless only the keep is left. A c that changes
  // the voyage leaves it just over a peak, and from there no c changes it again.
  claim if key is :char('c') and not identical(app.voyage, old app.voyage) {
    app.voyage.crossed == old app.voyage.crossed + 1 and is_just_over_a_peak(app)
  }

  claim if key is :char('c')
      and is_just_over_a_peak(old app)
      and old app.voyage.castle.tiles.size > 1 {
    identical(app.voyage, old app.voyage) and is_just_over_a_peak(app)
  }

  // A key with a modifier only answers no, and goes on, so that Ctrl-C and Ctrl-Z still work.
  if mods is not :plain {
    app.close_question()
    return false
  }

  if app.page is not :castle { return press_on_page(edit app, key) }
  press(edit app, key)
  true
}

// Returns false to leave the key to the page's list.
fn press_on_page(edit app: App, key: Key) -> Bool {
  match key {
    :enter if app.page is :course => app.follow()
    :escape | :enter | :tab | :char('?' | 'q') => app.page = :castle
    :char('j') => ui.scroll_by(pages.scroller, 1)
    :char('k') => ui.scroll_by(pages.scroller, -1)
    else => return false
  }

  true
}

fn leave_unless_under_way(edit app: App, question: Question) {
  if app.is_under_way() { app.open_question(question) } else { go_ahead(edit app, question) }
}

fn go_ahead(edit app: App, question: Question) {
  match question {
    :quit => ui.quit()
    :new_deal => app = App.new(random_seed())
    :cross => app.cross()
    :drop_stopped => app.drop_stopped()
  }
}

table yes_key(question: Question) -> Char {
  :quit or :new_deal or :cross => 'y'
  :drop_stopped                => 'x'
}

// Any key but the one for yes only closes the question.
fn answer(edit app: App, question: Question, key: Key) {
  if key == :char(yes_key(question)) { go_ahead(edit app, question) }
  app.close_question()
}

fn press(edit app: App, key: Key) {
  if app.question is some(question) { return answer(edit app, question, key) }

  match key {
    :left | :char('h') => app.move_cursor(-1, 0)
    :right | :char('l') => app.move_cursor(1, 0)
    :up | :char('k') => app.move_cursor(0, -1)
    :down | :char('j') => app.move_cursor(0, 1)
    :tab => app.page = :log
    :char('?') => app.page = :rules
    :escape => {
      app.stop_following()
      if app.carried is not none { app.put_back() }
    }
    :char('a') => app.ask_navigator()
    :char('n') => leave_unless_under_way(edit app, :new_deal)
    :char('q') => leave_unless_under_way(edit app, :quit)
    else => if app.carried is none {
      press_to_choose(edit app, key)
    } else if app.carries_for_navigator() {
      press_to_shift_as_advised(edit app, key)
    } else {
      press_to_shift(edit app, key)
    }
  }
}

fn press_to_choose(edit app: App, key: Key) {
  match key {
    :char('d') => app.drop_or_put_down()
    :char('x') => app.drop_stopped()
    :char('s') => app.pick_up()
    :char('u') => app.use()
    :char('z') => app.undo()
    :char('c') => app.cross_unless_hasty()
    else => {}
  }
}

fn press_to_shift(edit app: App, key: Key) {
  match key {
    :enter | :char('s' | ' ') => app.drop_or_put_down()
    else => {}
  }
}

// Enter doesn't put this room down, since it may be the key that has just picked it up.
fn press_to_shift_as_advised(edit app: App, key: Key) {
  match key {
    :char('s') => app.drop_or_put_down()
    :char('z') => app.undo()
    else => {}
  }
}

fn draw(edit frame: Frame, app: App) {
  for row in 0..frame.rows { frame.put(0, row, " ".repeat(frame.columns), palette.plain) }

  // A taller terminal gets taller rooms, a rounder balloon and higher mountains.
  var spare = frame.rows - least_height
  tile_height = if spare >= 10 { 3 } else { 2 }
  spare -= board.rows * (tile_height - 2)
  outline = if spare >= 3 { balloon.round_outline } else { balloon.flat_outline }
  spare -= outline.size - balloon.flat_outline.size
  picture_rows = 1 + min(spare, 3)
  spare -= picture_rows - 1

  (left, top) = ((frame.columns - width) / 2, spare / 2)
  grid = Grid { left, top: top + picture_rows + 3, tile_height }
  balloon_top = grid.top + board.rows * tile_height
  panel_top = balloon_top + outline.size

  next = app.warning() else app.preview() else copy app.voyage
  cards.draw_cards(edit frame, left + 2, top, picture_rows, app.voyage)
  castle_art.draw_castle(edit frame, grid, app, next)
  balloon.draw_balloon(edit frame, left, balloon_top, outline, app.voyage, next)
  if app.fall is some(fall) { castle_art.draw_fall(edit frame, grid, fall, panel_top) }
  navigator_line.draw(edit frame, left + 1, grid.top - 1, app)
  draw_panel(edit frame, left + 1, panel_top, app)
}

// A crowded panel takes the keys' row, unless that's the only place where a question is put. The
// warning of x is in the panel itself.
fn draw_panel(edit frame: Frame, left: Int, top: Int, app: App) {
  rows = panel.rows(app, width - 2)
  has_keys = rows.size <= panel.height or app.question is some(:quit | :new_deal | :cross)
  shown = rows.first_items(if has_keys { panel.height } else { panel.crowded_height })
  for i, row in shown { frame.put_row(left, top + i, row) }
  if has_keys { draw_keys(edit frame, left, top + panel.height, app) }
}

const cross_now = "cross now!"

fn draw_keys(edit frame: Frame, left: Int, row: Int, app: App) {
  hints = keys(app)
  is_tight = hints.map(((key, label)) => "{key} {label}").join("  ").size >= width
  gap = if is_tight { " " } else { "  " }
  frame.put(left, row, "", palette.plain)
  for (key, label) in hints {
    frame.append(key, palette.key)
    frame.append(" {label}{gap}", if label == cross_now { palette.good } else { palette.faint })
  }
}

// What yes does, and what any other key does.
table answers(question: Question) -> (Str, Str) {
  :quit or :new_deal => ("yes, abandon this voyage", "sail on")
  :cross             => ("yes, cross with no move", "stay")
  :drop_stopped      => ("throw them overboard", "keep them")
}

fn keys(app: App) -> List<(Text, Text)> {
  if app.question is some(question) {
    (yes, no) = answers(question)
    return [("{yes_key(question)}", yes), ("any other key", no)]
  }

  if app.voyage.has_arrived() { return [("Tab", "log"), ("n", "new deal"), ("q", "quit")] }
  if app.carried is not none {
    var hints: List<(Text, Text)> = [
      ("arrows", "carry it"),
      ("s", "put it down"),
      ("Esc", "put it back"),
    ]
    if app.carries_for_navigator() { hints += [("z", "undo"), ("a", "ask")] }
    return hints
  }

  [
    ("d", "drop"),
    ("s", "shift"),
    ("u", "use"),
    ("z", "undo"),
    ("c", if app.voyage.allows(:cross) { cross_now } else { "cross" }),
    ("a", "ask"),
    ("Tab", "log"),
    ("?", "rules"),
    ("n", "new"),
    ("q", "quit"),
  ]
}
