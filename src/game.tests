// The game as the tests play it: by its keys, on a Session that stands in for the terminal.
import extra/term_ui as ui
import extra/tui { Frame, Key, Mods }
import ./app { App }
import ./view

pub const escape = "\x1b"

// `frame` is the screen as it was last drawn.
pub data Game { app: App, session: ui.Session, frame: Frame }

// The deal, after these keys. Spaces among them are only for reading, unless a room is carried.
pub fn Game.new(deal: u32, keys: Str = "", size: (Size, Size) = (80, 24)) -> Game {
  var game = Game.of(App.new(deal), size)
  game.press(keys)
  game
}

// Nothing is drawn until a key is pressed.
pub fn Game.of(take app: App, size: (Size, Size) = (80, 24)) -> Game {
  Game { app, session: ui.Session.new(size), frame: Frame.new(size) }
}

// Queues the keys for the next `draw`, as if there were a pause after each Esc.
pub fn Game.send(edit self, keys: Str) { @session.send_keys(keys, uses_alt: false) }

pub fn Game.draw(edit self) {
  @frame = @session.render((edit provider) => with ui.View = edit provider { view.show(edit @app) })
}

// Types the keys, and waits for whatever was dropped to fall out of sight.
pub fn Game.press(edit self, keys: Str) {
  @send(keys)
  @draw()
  if @app.fall is none { return }
  while @app.fall is not none { @app.keep_falling() }
  @draw()
}

// Types keys that come with no pause, so that Esc and the key behind it are read as Alt.
pub fn Game.press_at_once(edit self, keys: Str) {
  @session.send_keys(keys)
  @draw()
}

pub fn Game.press_key(edit self, key: Key, mods: Mods) {
  @session.send_event(:key(key, mods))
  @draw()
}

pub fn Game.resize(edit self, size: (Size, Size)) {
  @session.resize(size)
  @draw()
}

pub fn Game.screen(self) -> Text { @frame.text() }

// The screen's words, however they're wrapped.
pub fn Game.words(self) -> Text { @screen().replace("\n", " ").words().list().join(" ") }

// The next mountain's card, and then the room under the cursor.
pub fn Game.highlighted(self) -> List<Text> {
  ui.highlighted_text(@frame).lines().map(line => Text(line))
}

// Leaves out the spaces, since a line may break at other places too.
pub fn squeezed(text: Str) -> Text { text.replace("\n", "").replace(" ", "") }

// In deal 1, this drops the three rooms that touch the keep, and so everything else.
pub const bare_keep = "ldhjdlld"

// In deal 1, this leaves the keep and the Aviary, which has stopped. That's light and level enough
// for every peak, and yet isn't the bare keep, so c asks before each crossing but the first.
pub const keep_and_aviary = "ldjhdllkdjldhskhs"

// In deal 22, this leaves a rich castle that suits both of the first two peaks.
pub const suit_two_peaks = "hhkkd lljju ksllljjjs hhhu d hhkd jd lllkd "

test "the named keys leave what they say" {
  expect Game(1, bare_keep).app.voyage.castle.tiles.keys() == [:keep]

  castle = Game(1, keep_and_aviary).app.voyage.castle
  expect castle.tiles.size == 2 and castle.stopped() == [:aviary]
  expect Game(22, suit_two_peaks).app.voyage.after(:cross).allows(:cross)
}
