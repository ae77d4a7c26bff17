// Asks the navigator by the keys, and reads the answers off the screen.
import extra/term_ui as ui
import ./app { App }
import ./cards { lean_mark }
import ./model { Model }
import ./story
import ./view

const escape = "\x1b"

type Game { app: App, session: ui.Session, screen: Text = "" }

fn Game.new(deal: u32, keys: Str) -> Game {
  var game = Game { app: App.new(deal), session: ui.Session.new((80, 24)) }
  game.press(keys)
  game
}

fn Game.render(edit self) {
  frame = @session.render((edit provider) => with ui.View = edit provider { view.show(edit @app) })
  @screen = frame.text()
}

// Types the keys, and waits for whatever was dropped to fall out of sight.
fn Game.press(edit self, keys: Str) {
  @session.send_keys(keys, uses_alt: false)
  @render()
  if @app.fall is none { return }
  while @app.fall is not none { @app.keep_falling() }
  @render()
}

// The screen's words, however they're wrapped.
fn Game.words(self) -> Text { @screen.replace("\n", " ").words().list().join(" ") }

// The steps on the course's page, each with its number.
fn Game.steps(self) -> List<Text> {
  var steps = List<Text>()
  for line in @screen.lines()[2..22] {
    words = line.words().list().join(" ")
    if words.is_empty() { continue }
    if line[1].is_digit() { steps.push(words) } else { steps[steps.size - 1] += " {words}" }
  }

  steps
}

test "a shows a course, and Esc goes back with nothing changed" {
  var game = Game(1, "a")
  page = copy game.screen
  expect game.words().starts_with("The navigator's course over Molehill")
  expect game.steps().last() is some(last)
    and last.starts_with("{game.steps().size}. Over Molehill:")

  game.press(each(escape, "q", "\t", "?"))
  expect game.screen == Game(1, "").screen and game.app.voyage.log.is_empty()
  game.press("z")
  expect game.screen.contains("nothing to undo")
  game.press("a")
  expect game.screen == page
}

test "the page has the log's words, and the model's figures at the crossing" {
  // The second has stoked the Boiler.
  game = Game(1, each("a", "khua", "dca"))
  course = game.app.course else panic("it was asked for")
  var voyage = copy game.app.voyage
  var model = Model(voyage.castle.tiles, voyage.route.mountains[voyage.crossed..])
  model.since_peak = voyage.used.map(room => :use(room))
  expect game.steps().size == course.steps.size
  for i, step in course.steps {
    if step.move is :cross {
      expect game.screen.contains(
        "load {model.weight()}t, limit {model.max_weight()}t, lean {lean_mark(model.lean())}."
      )
    }

    model = model.after(step.move) else panic("the model refuses a step")
    voyage = voyage.after(step.move)
    expect game.steps()[i] == "{i + 1}. {story.log_lines(voyage)[voyage.log.size - 1].trim()}"
  }
}

const bare_keep = "ldhjdlld"

test "the bare keep's course is just the crossing" {
  expect Game(1, "{bare_keep}a").steps() == ["1. Over Molehill: 10t and 2♥ aboard."]
}

test "a does nothing while a room of the player's choosing is carried, or after arrival" {
  keys = each("shhk", "shs", "{bare_keep}ccccccc")
  expect Game(1, "{keys}a").screen == Game(1, keys).screen
}

test "an earlier answer isn't shown after a move or an undo" {
  expect Game(1, "a{escape}da").screen == Game(1, "da").screen
  expect Game(1, "da{escape}za").screen == Game(1, "a").screen
}

test "the row of keys and the rules name a" {
  expect Game(1, "").words().ends_with("c cross a ask Tab log ? rules n new q quit")
  expect Game(1, "d").words().ends_with("c cross now! a ask Tab log ? rules n new q quit")
  expect Game(1, "?").words().contains("a asks the navigator")
  expect Game(1, "?").words().contains("the arrival counts it.")
}
