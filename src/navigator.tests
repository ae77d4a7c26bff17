// Asks the navigator by the keys, and reads the answers off the screen.
import random
import ./cards { lean_mark }
import ./game { Game, bare_keep, escape, keep_and_aviary, suit_two_peaks }
import ./model { Model }
import ./story

// The steps on the course's page, each with its number.
fn Game.steps(self) -> List<Text> {
  var steps = List<Text>()
  for line in @screen().lines()[2..22] {
    words = line.words().list().join(" ")
    if words.is_empty() { continue }
    if line[1].is_digit() { steps.push(words) } else { steps[steps.size - 1] += " {words}" }
  }

  steps
}

test "a shows a course, and Esc goes back with nothing changed" {
  var game = Game(1, "a")
  page = game.screen()
  expect game.words().starts_with("The navigator's course over Molehill")
  expect game.steps().last() is some(last)
    and last.starts_with("{game.steps().size}. Over Molehill:")

  game.press(each(escape, "q", "\t", "?"))
  expect game.screen() == Game(1).screen() and game.app.voyage.log.is_empty()
  game.press("z")
  expect game.screen().contains("nothing to undo")
  game.press("a")
  expect game.screen() == page
}

test "the page has the log's words, and the model's figures at the crossing" {
  // The second has stoked the Boiler.
  game = Game(1, each("a", "khua", "dca"))
  course = game.app.advice?.course else panic("it was asked for")
  var voyage = copy game.app.voyage
  var model = Model(voyage.castle.tiles, voyage.route.mountains[voyage.crossed..])
  model.since_peak = voyage.used.map(room => :use(room))
  expect game.steps().size == course.steps.size
  for i, step in course.steps {
    if step.move is :cross {
      expect game.screen().contains(
        "load {model.weight()}t, limit {model.max_weight()}t, lean {lean_mark(model.lean())}."
      )
    }

    model = model.after(step.move.as_move()) else panic("the model refuses a step")
    voyage = voyage.after(step.move.as_move())
    expect game.steps()[i] == "{i + 1}. {story.log_lines(voyage)[voyage.log.size - 1].trim()}"
  }
}

// Drops the rooms one at a time, which takes more steps than the navigator would.
fn long_course(start: Voyage) -> Course {
  var voyage = copy start, moves = List<CourseMove>()
  while voyage.castle.tiles.size > 1 {
    for room in Room.all {
      next = voyage.after(:drop(room)) catch _ { continue }
      if next.castle.tiles.size < voyage.castle.tiles.size - 1 { continue }
      moves.push(:drop(room))
      voyage = next
    }
  }

  Course.of(start, moves + [:cross]) else panic("the bare keep can cross")
}

fn long_page_after(keys: Str) -> Text {
  var game = Game(1)
  game.app.advice = Advice { course: long_course(game.app.voyage) }
  game.press(keys)
  game.screen()
}

test "a long course opens at its first step, and scrolls above its figures" {
  top = long_page_after("a")
  expect top.contains(" 1.  Throw") and not top.contains("Over Molehill")
  bottom = long_page_after("a" + each("j", "\x1b[B").repeat(40))
  expect bottom.contains("30. Over Molehill") and not bottom.contains(" 1.  Throw")
  expect top.contains("At the crossing") and bottom.contains("At the crossing")
  expect long_page_after(each("ajjjkkk", "ajjj\x1ba", "\t\ta")) == top
}

test "the bare keep's course is just the crossing" {
  expect Game(1, "{bare_keep}a").steps() == ["1. Over Molehill: 10t and 2♥ aboard."]
}

test "a does nothing while a room of the player's choosing is carried, or after arrival" {
  keys = each("shhk", "shs", "{bare_keep}ccccccc")
  expect Game(1, "{keys}a").screen() == Game(1, keys).screen()
}

test "an earlier answer isn't shown after a move or an undo" {
  expect Game(1, "a{escape}da").screen() == Game(1, "da").screen()
  expect Game(1, "da{escape}za").screen() == Game(1, "a").screen()
}

test "the row of keys and the rules name a" {
  expect Game(1).words().ends_with("c cross a ask Tab log ? rules n new q quit")
  expect Game(1, "d").words().ends_with("c cross now! a ask Tab log ? rules n new q quit")
  expect Game(1, "?").words().contains("a asks the navigator")
  expect Game(1, "?").words().contains("the arrival counts it.")
}

fn Game.line(self) -> Text? {
  Text((try @screen().lines().first_where(line => line.contains("Navigator"))).trim())
}

fn Game.named_key(self) -> Text? {
  Text((try (try @line()).cut_text("press ").1).trim_suffix("."))
}

fn Game.take_step(edit self) { @press(@named_key() else panic("no key is named")) }

// Asks, follows the course to its end, and expects the log to gain just what the page showed.
fn Game.follow_course(edit self) {
  (logged, crossed) = (@app.voyage.log.size, @app.voyage.crossed)
  @press("a")
  steps = @steps()
  @press("\r")
  for i, step in steps {
    key = @named_key() else panic("no key is named")
    words = step.trim_prefix("{i + 1}. ")
    expect @line() == "Navigator, step {i + 1} of {steps.size}: press {key}."
    expect @words().contains(if key == "c" { "c cross now!" } else { "{key} {words}" })
    expect @app.voyage.log.size == logged + i
    @press(key)
    expect story.log_lines(@app.voyage)[logged + i].trim() == words
  }

  expect @app.voyage.crossed == crossed + 1 and @line() is none and @app.carried is none
}

test "following the named keys logs each course word for word, and arrives" {
  var game = Game(1)
  for _ in 0..7 { game.follow_course() }
  expect game.app.voyage.score() is some(score) and score >= 30
  expect game.screen().contains("You asked the navigator before 7 of 7 peaks.")
}

test "a heavy castle that has lost half its comfort isn't cut down to the keep" {
  var game = Game(1, "lllld")
  expect (game.app.voyage.castle.weight(), game.app.voyage.castle.comfort()) == (138, 60)
  for _ in 0..7 { game.follow_course() }
  expect game.app.voyage.score() is some(score) and score >= 30
}

test "at Mt Dread the course keeps as much as three drops and the Boiler would" {
  var game = Game(18, "hhdllkdlkuc hhhkdllljujjuc hdlkkujjuc hhhhhhkkkdlljjjdllllllkdhhkujjuc")
  game.press("dhhhkdlllkuc hhhhjdlkkkdllllljjdhhuhhhhuc")
  expect game.app.voyage.ahead()?.name == "Mt Dread"
  expect (game.app.voyage.castle.weight(), game.app.voyage.castle.comfort()) == (77, 54)
  game.follow_course()
  expect game.app.voyage.score() is some(score) and score >= 38
  expect game.screen().contains("You asked the navigator before 1 of 7 peaks.")
}

test "a castle that the Joinery has unbalanced gets a course with the use that's left" {
  var game = Game(1, "dlllllkkkdjjjua")
  expect (game.app.voyage.castle.weight(), game.app.voyage.castle.lean()) == (140, -22)
  moves = (game.app.advice?.course else panic("it was asked for")).steps.map(step => step.move)
  expect moves.count(move => move is :use(_)) <= 1 and not moves.has(:use(:joinery))
  game.press(escape)
  game.follow_course()
}

// Follows deal 1 until the navigator names this key, with a move behind it to undo.
fn ready_for(key: Str) -> Game {
  var game = Game(1)
  loop {
    game.press("a\r")
    game.take_step()
    if game.named_key() == key { return game }
  }
}

test "undoing the first step gives back the castle as it was dealt" {
  var game = Game(1, "a\r")
  game.take_step()
  game.press("z")
  expect game.app.voyage == App.new(1).voyage and game.app.carried is none and game.line() is none
}

test "an undo or Esc ends the following, even while a room is carried for it" {
  var game = ready_for(each("d", "s", "u", "c"))
  logged = game.app.voyage.log.size
  key = each("z", escape)
  game.press(key)
  expect game.line() is none and game.app.carried is none
  expect game.app.voyage.log.size == if key == "z" { logged - 1 } else { logged }
}

test "a page, a question or a key that isn't the step's leaves the step ready" {
  var game = ready_for(each("d", "s", "u", "c"))
  screen = game.screen()
  for keys in ["\t\x1b", "?\r", "a\x1b", "a\r\r", "q\x1b", "nn", " ", "w"] {
    game.press(keys)
    expect game.screen() == screen
  }
}

test "a refused key doesn't end the following" {
  game = Game(1, "a\rz")
  expect game.screen().contains("nothing to undo") and game.line() == Game(1, "a\r").line()
}

test "away from the step, the line names its room, and a and Enter ready it again" {
  (key, verb) = each(("d", "drop"), ("s", "shift"), ("u", "use"))
  var game = ready_for(key)
  screen = game.screen()
  room = game.app.carried else game.app.selected() else panic("the step is ready")
  game.press(if game.app.cursor.row == 0 { "j" } else { "k" })
  expect game.named_key() is none and game.screen().contains(": {verb} the {room.title}")
  game.press("a\r")
  expect game.screen() == screen
}

test "the line names the mountain while c wouldn't cross it" {
  var game = ready_for("c")
  game.press("q")
  expect game.named_key() is none and game.screen().contains(": cross Molehill.")
}

test "a while following shows the rest of the same course" {
  var game = Game(1, "a")
  steps = game.steps()
  for done in 1..steps.size {
    game.press("\r")
    game.take_step()
    game.press("a")
    expect game.steps() == steps[done..]
  }
}

// The move that a key would make, found by trying it on a copy of the game.
fn Game.move_by(self, key: Str) -> Move? {
  var trial = Game.of(@app)
  trial.press(key)
  trial.app.voyage.log.get(@app.voyage.log.size)?.move
}

const stray_keys: List<Char> = "hjklhjklddxssuuzcaa\r\r\x1b\t ".char_list()

test "whatever is typed, the line lasts as long as the following, and its key is true" (seed: u32) {
  set_time_limit(120s)
  var game = Game(seed), rng = random.new(seed), to_follow = List<Move>()
  for _ in 0..80 {
    (before, is_on_course) = (copy game.app, game.screen().contains("navigator's course"))
    keen = game.named_key() else Text(if is_on_course { "\r" } else { "a" })
    key = if rng.below(2) == 0 { keen } else { "{stray_keys[rng.below(stray_keys.size)]}" }
    game.press(key)

    log = game.app.voyage.log
    if log.get(before.voyage.log.size) is some(entry) and to_follow.first() == entry.move {
      to_follow.remove(0)
    } else if log.size != before.voyage.log.size
        or key == escape and before.page is :castle and before.question is none {
      to_follow.clear()
    } else if is_on_course and key == "\r" and to_follow.is_empty() {
      to_follow = (before.advice?.course else panic("it's on the page")).steps.map(
        step => step.move.as_move()
      )
    }

    if game.app.page is not :castle { continue }
    expect (game.line() is none) == to_follow.is_empty()
    step = to_follow.first() else continue
    for other in ["d", "s", "u", "c"] {
      expect (game.named_key() == other) == (game.move_by(other) == step)
    }
  }
}

test "picking up the step's room keeps the following, but d and a then do nothing" {
  var game = ready_for("d")
  game.press("s")
  screen = game.screen()
  expect game.line() is not none and game.named_key() is none
  game.press("da")
  expect game.screen() == screen
}

test "another move ends the following" {
  var game = ready_for("u")
  logged = game.app.voyage.log.size
  game.press("d")
  expect game.app.voyage.log.size == logged + 1 and game.line() is none
}

test "x ends the following, and the next course starts from what it left" {
  var game = Game(2, "jjjda\r")
  expect game.line() is not none
  cursor = game.app.cursor
  game.press("x")
  expect game.line() is none and game.app.cursor == cursor
  expect not game.app.voyage.castle.has(:parlour) and game.app.voyage.castle.weight() == 157
  game.follow_course()
  expect story.log_lines(game.app.voyage).last() is some(line) and line.starts_with("Over Mild Tor")
}

test "a refused x doesn't end the following" {
  game = Game(1, "a\rx")
  expect game.screen().contains("No room has stopped.")
  expect game.line() == "Navigator, step 1 of 8: press d."
}

test "the warning of x names no step's key, and closing it keeps the following" {
  var game = Game(1, "lda\r")
  while game.app.carried is not none { game.take_step() }
  screen = game.screen()
  game.press("x")
  expect game.app.is_warned() and game.line() is not none and game.named_key() is none
  game.press(escape)
  expect game.screen() == screen
}

test "x does nothing while a room is carried for the navigator" {
  var game = ready_for("s")
  screen = game.screen()
  game.press("x")
  expect game.screen() == screen
}

test "c asks nothing if it's the next step of a course that's being followed" {
  keys = "{keep_and_aviary}ca"
  expect Game(1, keys).steps() == ["1. Over Tea Cosy: 12t and 2♥ aboard."]
  expect Game(1, "{keys}\rc").app.voyage.crossed == 2
  expect Game(1, "{keys}\rcc").screen().contains("cross with no move")
  expect Game(1, "{keys}{escape}c").screen().contains("cross with no move")
}

test "the question about crossing keeps the following, unless it's answered with y" {
  var game = Game(22, "{suit_two_peaks}c")
  course = Course.of(game.app.voyage, [:use(:ballroom), :cross]) else panic("that's allowed")
  game.app.advice = Advice { course }
  game.press("a\r")
  following = game.screen()
  expect following.contains("step 1 of 2: press u.")

  game.press("c")
  expect game.screen().contains("cross with no move")
  expect game.screen().contains("step 1 of 2: use the Ballroom.")
  game.press(each("c", "d", "u", "z", escape))
  expect game.screen() == following
  game.press("cy")
  expect not game.screen().contains("Navigator") and game.app.voyage.crossed == 2
}

test "the arrival counts each peak once, right after the verdict" {
  game = Game(1, "{bare_keep}a{escape}a{escape}ca{escape}cccccc{each("", "\t")}")
  expect game.words()
    .contains("It's a roof, at least. You asked the navigator before 2 of 7 peaks.")
}

test "undo doesn't uncount a peak, and the log says nothing of it before the arrival" {
  var game = Game(1, "da{escape}z{bare_keep}cccccc\t")
  expect not game.screen().contains("You asked")
  game.press("\tc")
  expect game.screen().contains("before 1 of 7 peaks.")
}

test "an a that does nothing isn't counted" {
  game = Game(1, "sa{escape}{bare_keep}ccccccca{each("", "\t")}")
  expect game.screen().contains("You arrive") and not game.screen().contains("You asked")
}

test "a new deal starts with nothing asked or followed" {
  game = Game(1, "a\rn")
  expect game.app.asked.is_empty() and game.line() is none
}
