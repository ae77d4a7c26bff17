// Plays random voyages by their keys, and reads each screen back against the plain model.
import random
import extra/tui { Frame, Run }
import ./app { App }
import ./board { Spot }
import ./game { Game, escape, keep_and_aviary, squeezed }
import ./model { Model }
import ./palette
import ./panel
import ./rooms { Room, Supply, likes }
import ./story
import ./voyage { Move }

// What the player takes the game to be, from the keys that they've pressed.
type Player {
  model: Model,
  cursor: Spot,
  carried: Room? = none,
  earlier: List<Model> = [],
  is_warned: Bool = false,
  is_asked_to_cross: Bool = false,
}

fn Player.chosen(self) -> Room? { @model.room_at(@cursor) }

// Whether x would cost anything but the stopped rooms themselves.
fn Player.would_lose_by_x(self) -> Bool {
  next = @model.after(:drop_stopped) else return false
  next.working != @model.working or next.comfort() != @model.comfort()
}

// Whether c would take more than the keep over a peak, with no move since the last.
fn Player.would_cross_in_haste(self) -> Bool {
  @model.since_peak.is_empty() and @model.aboard() != [:keep] and @model.after(:cross) is not none
}

// The move that a key asks for.
fn Player.move_for(self, key: Char) -> Move? {
  if @is_warned {
    return if key == 'x' { :drop_stopped } else { none }
  }

  if @is_asked_to_cross {
    return if key == 'y' { :cross } else { none }
  }

  match (key, @carried) {
    ('s', some(room)) => :shift(room, @cursor)
    ('d', none) => :drop(try @chosen())
    ('x', none) if not @would_lose_by_x() => :drop_stopped
    ('u', none) => :use(try @chosen())
    ('c', none) if not @would_cross_in_haste() => :cross
    else => none
  }
}

fn Player.after_key(self, key: Char) -> Model? { @model.after(try @move_for(key)) }

// The game after the move that the tiles and the figures should be previewing.
fn Player.previewed(self) -> Model {
  @after_key(if @is_warned { 'x' } else { 'd' }) else @after_key('s') else copy @model
}

fn Player.press(edit self, key: Char) {
  if @after_key(key) is some(next) {
    if key is 'c' | 'y' { @earlier.clear() } else { @earlier.push(@model) }
    @model = next
    @carried = none
    @is_warned = false
    @is_asked_to_cross = false
    return
  }

  match (key, @carried) {
    _ if @is_warned => @is_warned = false
    _ if @is_asked_to_cross => @is_asked_to_cross = false
    ('c', none) => @is_asked_to_cross = @would_cross_in_haste()
    ('x', none) => @is_warned = @would_lose_by_x()
    ('h', _) => @cursor.column = max(@cursor.column - 1, 0)
    ('l', _) => @cursor.column = min(@cursor.column + 1, 8)
    ('k', _) => @cursor.row = max(@cursor.row - 1, 0)
    ('j', _) => @cursor.row = min(@cursor.row + 1, 4)
    ('z', none) => if @earlier.pop() is some(model) { @model = model }
    ('s', none) => if @chosen() != :keep
        and @model.shifts_left() > 0
        and not @model.ahead.is_empty() {
      @carried = @chosen()
    }
    (_, some(room)) if "{key}" == escape => {
      @cursor = @model.tiles[room].spot
      @carried = none
    }
    else => {}
  }
}

// Whether the key would do anything now.
fn Player.heeds(self, key: Char) -> Bool {
  var trial = copy self
  trial.press(key)
  trial != self
}

// The screen, cut up as a player sees it. The keep's title shows where everything else is.
type Screen { frame: Frame, lines: List<List<Char>>, left: Int, keep_row: Int, tile_height: Int }

fn Screen.new(take frame: Frame) -> Screen {
  text = frame.text()
  keep_row = text.lines().find_where(line => line.contains("Keep")) else panic("there's no keep")
  lines = text.lines().map(line => line.pad_end(frame.columns).char_list())
  (left, tile_height) = ((frame.columns - 80) / 2, if frame.rows >= 34 { 3 } else { 2 })
  Screen { frame, lines, left, keep_row, tile_height }
}

fn Screen.text_at(self, row: Int, from: Int, to: Int) -> Text {
  @lines[row][@left + from..@left + to].map(cell => "{cell}").join("").trim()
}

// A tile's title and its marks, with no spaces.
fn Screen.tile(self, spot: Spot) -> (Text, Text) {
  (top, left) = (@keep_row - (4 - spot.row) * @tile_height, spot.column * 9)
  (@text_at(top, left, left + 8), squeezed(@text_at(top + @tile_height - 1, left, left + 8)))
}

fn Screen.balloon_row(self) -> Int { @keep_row + @tile_height }

fn Screen.has(self, words: Str) -> Bool { squeezed(@frame.text()).contains(squeezed(words)) }

table sign_of(supply: Supply) -> Str {
  :water => "≈"
  :heat  => "▲"
  :power => "ϟ"
  :food  => "♣"
}

fn marks(model: Model, room: Room) -> Text {
  weight = "{model.tiles[room].weight}t"
  if not model.working.has(room) { return "{weight}off" }
  is_starred = not model.ahead.is_empty() and model.tiles_after_use(room) is not none
  use = if model.has_used(room) { "✓" } else if is_starred { "*" } else { "" }
  gives = if room.gives is some(supply) { sign_of(supply) } else { "" }
  comfort = model.comfort_of(room)
  "{weight}{use}{gives}{if comfort > 0 { "{comfort}♥" } else { "" }}"
}

fn previewed_marks(now: Model, next: Model, room: Room) -> Text {
  if not next.tiles.has(room) { return "▼falls" }
  if now.working.has(room) and not next.working.has(room) { return "✗stops" }
  (before, after) = (now.comfort_of(room), next.comfort_of(room))
  if before == after { marks(next, room) } else { "{before}→{after}♥" }
}

fn expect_tiles(screen: Screen, player: Player, next: Model) {
  now = player.model
  for row in 0..5 {
    for column in 0..9 {
      spot = Spot { column, row }
      (title, shown) = screen.tile(spot)
      room = now.room_at(spot) else next.room_at(spot) else {
        expect (title + shown).bytes.all(byte => not byte.is_letter())
        continue
      }

      expected = if now.room_at(spot) is not none and room == player.carried {
        "moving"
      } else if spot == player.cursor and now.room_at(spot) is not none and not player.is_warned {
        marks(now, room)
      } else {
        previewed_marks(now, next, room)
      }

      expect (title, shown) == (room.title, expected)
    }
  }
}

fn tilt(lean: Int) -> Text {
  if lean == 0 { "0" } else if lean < 0 { "◄{-lean}" } else { "{lean}►" }
}

fn judged_lean(model: Model) -> Text {
  tilt(model.lean()) + if model.is_balanced() { "" } else { "!" }
}

fn figure(now: Str, next: Str) -> Text {
  if now == next { now } else { "{now} → {next}" }
}

fn expect_figures(screen: Screen, now: Model, next: Model) {
  expect screen.promises_a_crossing() == (next.after(:cross) is not none)

  top = screen.balloon_row()
  over = now.weight() - now.max_weight()
  new_limit = if next.max_weight() == now.max_weight() { "" } else { "→{next.max_weight()}" }
  expect List.filled_by(3, i => screen.text_at(top + i, 0, 23)) == [
    "Load {figure("{now.weight()}t", "{next.weight()}t")}",
    "max {now.max_weight()}{new_limit}t{if over > 0 { ", {over}t over" } else { "" }}",
    "Comfort {figure("{now.comfort()}♥", "{next.comfort()}♥")}",
  ]

  (least, most) = now.lean_range()
  (shifts, uses) = (now.shifts_left(), now.uses_left())
  expect List.filled_by(3, i => screen.text_at(top + i, 56, 80)) == [
    "Lean {figure(judged_lean(now), judged_lean(next))}",
    "{now.ahead[0].weather.title}: {tilt(least)} to {tilt(most)}",
    "{shifts.with_noun("shift", "shifts")}, {uses.with_noun("use", "uses")} left",
  ]

  expect_load_color(screen, now)
  if next.weight() != now.weight() { expect_load_color(screen, next) }
  expect_on_level(screen, '●', now)
  if screen.has("○") { expect_on_level(screen, '○', next) }
}

// The tons that a figure such as "Load 166t → 148t" or "max 148t, 18t over" comes to.
fn final_tons(shown: Str) -> Int {
  spaced = shown.cut(',').0.replace("→", " ")
  word = spaced.words().last() else panic("the figure is blank")
  word.trim_suffix("t").to_int() else panic("the figure has no tons")
}

// Whether a player who reads the figures, with no color, expects to cross after the previewed move.
fn Screen.promises_a_crossing(self) -> Bool {
  top = @balloon_row()
  final_tons(@text_at(top, 0, 23)) <= final_tons(@text_at(top + 1, 0, 23))
    and not @text_at(top, 56, 80).ends_with("!")
}

fn expect_load_color(screen: Screen, model: Model) {
  load =
    screen.frame.runs()[screen.balloon_row()].first_where(run => run.text == "{model.weight()}t")
  expected = if model.weight() <= model.max_weight() { palette.good } else { palette.bad }
  expect load?.style.color == expected.color
}

// The mark is on the side that the castle leans to, and on the safe stretch if it's balanced.
fn expect_on_level(screen: Screen, mark: Char, model: Model) {
  row = screen.balloon_row() + 1
  column = screen.lines[row].find(mark) else panic("the level has no mark")
  expect (column - screen.left - 39).sign() == model.lean().sign()
  style = screen.frame.runs()[row].first_where(run => run.text.contains("{mark}"))?.style
  expect (style == palette.safe_level) == model.is_balanced()
}

fn expect_cards(screen: Screen, model: Model) {
  row = screen.keep_row - 4 * screen.tile_height - 2
  crossed = 7 - model.ahead.size
  for i in 0..crossed {
    expect screen.text_at(row, 2 + 11 * i, 12 + 11 * i) == "✓ crossed"
  }

  for i, peak in model.ahead {
    lean = match peak.weather {
      :calm => "◄20►"
      :gusts => "◄10►"
      :gorge => "◄4►"
      :west_wind => "◄20"
      :east_wind => "20►"
    }

    left = 2 + 11 * (crossed + i)
    expect screen.text_at(row - 1, left, left + 10) == peak.name
    expect squeezed(screen.text_at(row, left, left + 10)) == "{peak.limit}t{lean}"
  }
}

// The words that the log would gain. story.tests checks those against the model.
fn words_for(app: App, move: Move) -> Text {
  story.as_text(story.tell(app.voyage.after(move).log[app.voyage.log.size]))
}

// A key's move is previewed in full exactly when that key would make it.
fn expect_previews(screen: Screen, player: Player, app: App) {
  for key in ['d', 's', 'u'] {
    offers = screen.frame.text().lines().count(line => {
      line.trim().starts_with("{key} ") and not line.contains("q quit")
    })

    if player.move_for(key) is some(move) and player.after_key(key) is not none {
      expect offers == 1 and screen.has("{key} {words_for(app, move)}")
    } else {
      expect offers == 0
    }
  }

  // x is previewed only once it has been pressed, and would have a knock-on loss.
  expect screen.frame.text().contains(" x Throw") == player.is_warned
  if player.is_warned { expect screen.has("x {words_for(app, :drop_stopped)}") }
  if screen.has("c cross") {
    expect screen.has("c cross now!") == (player.model.after(:cross) is not none)
  }
}

// Whichever of d, s and u would change the lean, the screen says to what, and whether that's too
// far.
fn expect_no_surprise_lean(screen: Screen, player: Player) {
  words = screen.frame.text().replace("\n", " ").words().list().join(" ") + " "
  for key in "dsu".chars {
    next = player.after_key(key) else continue
    if next.lean() != player.model.lean() {
      expect words.contains("Lean {judged_lean(player.model)} → {judged_lean(next)} ")
    }
  }
}

fn description(model: Model, room: Room) -> Text {
  var words = "{room.title}."
  needs = room.needs.map(supply => {
    givers = model.givers(room, supply).map(giver => Text(giver.title)).join(", ")
    "{sign_of(supply)} {supply.name} ({if givers.is_empty() { "has none" } else { givers }})"
  })

  if not needs.is_empty() { words += " Needs {needs.join(" and ")}." }
  if room.gives is some(supply) {
    sends = if model.working.has(room) { "Sends" } else { "Would send" }
    words += " {sends} {sign_of(supply)} {supply.name} {room.reach} steps."
  }

  liked = likes(room).filter(other => model.tiles.has(other)).map(other => {
    "{other.title}{if model.comfort_from(room, other) > 0 { " ✓" } else { "" }}"
  })

  if not liked.is_empty() { words += " +2♥ beside: {liked.join(", ")}." }
  words
}

const x_offer = "x drops the stopped rooms."

// The panel starts with the room's description, unless that has made way for the previews. A
// carried room is described as it would be if it were put down.
fn expect_description(screen: Screen, player: Player, app: App) {
  room = player.carried else player.chosen() else return
  model = if player.carried is none { copy player.model } else { player.previewed() }
  offers_x = not model.working.has(room) and player.heeds('x')
  expect offers_x or not screen.has(x_offer)

  words = description(model, room) + if offers_x { " {x_offer}" } else { "" }
  if screen.has(words) { return }

  rows = panel.rows(app, 78)
  expect not rows[0][0].text.starts_with(room.title)
  expect rows.size + tui.wrap([Run { text: words, style: palette.plain }], 78).size > 6
}

fn expect_screen(screen: Screen, player: Player, app: App) {
  next = player.previewed()
  expect_cards(screen, player.model)
  expect_tiles(screen, player, next)
  expect_previews(screen, player, app)
  expect_no_surprise_lean(screen, player)
  if player.model.ahead.is_empty() {
    expect screen.has("You arrive with {player.model.comfort()} comfort.")
  } else {
    expect_figures(screen, player.model, next)
    if not player.is_warned { expect_description(screen, player, app) }
  }
}

// The game, its player, and the words of each move that stands, as they were before it was made.
type Sitting { game: Game, player: Player, previews: List<Text> = [] }

fn Sitting.new(deal: u32, size: (Size, Size) = (80, 24)) -> Sitting {
  game = Game(deal, size: size)
  model = Model(game.app.voyage.castle.tiles, game.app.voyage.route.mountains)
  player = Player { model, cursor: model.tiles[:ballroom].spot }
  var sitting = Sitting { game, player }
  sitting.look()
  sitting
}

// Waits for what was dropped to fall out of sight, and then checks the whole screen.
fn Sitting.look(edit self) {
  @game.press("")

  // The question changes only the row of keys.
  screen = Screen(@game.frame)
  expect screen.has("y yes, cross with no move") == @player.is_asked_to_cross
  expect_screen(screen, Player { ..@player, is_asked_to_cross: false }, @game.app)
}

// Types the keys, and checks the screen before and after each that isn't an arrow.
fn Sitting.type_keys(edit self, keys: Str) {
  for key in keys.chars {
    if key is not 'h' | 'j' | 'k' | 'l' { @look() }
    if @player.move_for(key) is some(move) and @player.after_key(key) is not none {
      @previews.push(words_for(@game.app, move))
    } else if key == 'z'
        and @player.carried is none
        and not @player.is_warned
        and not @player.is_asked_to_cross
        and not @player.earlier.is_empty() {
      _ = @previews.pop()
    }

    @player.press(key)
    @game.send("{key}")
  }

  @look()
}

// Checks the screen with the cursor on each square, and then puts the cursor back.
fn Sitting.tour(edit self) {
  start = @player.cursor
  for row in 0..5 {
    for column in 0..9 { @type_keys(walk(@player.cursor, Spot { column, row })) }
  }

  @type_keys(walk(@player.cursor, start))
}

// The log's page and the printed log tell the moves that stand, in the words of their previews.
fn Sitting.expect_log(edit self) {
  expect story.log_lines(@game.app.voyage)
      .first_items(@previews.size)
      .map(line => Text(line.trim()))
    == @previews
  @game.resize((80, 6 * @previews.size + 24))
  @game.press(if @player.is_warned or @player.is_asked_to_cross { " \t" } else { "\t" })
  page = squeezed(@game.screen()).replace("▲", "")
  expect page.contains(squeezed(@previews.join("")))
}

fn walk(from: Spot, to: Spot) -> Text {
  (right, down) = (to.column - from.column, to.row - from.row)
  (if right < 0 { "h" } else { "l" }).repeat(right.abs())
    + (if down < 0 { "k" } else { "j" }).repeat(down.abs())
}

fn Player.walk_to(self, room: Room) -> Text {
  walk(@cursor, @model.tiles.get(room)?.spot else @cursor)
}

// Mostly the keys of a move that's worth trying, and sometimes an undo or a few keys at random.
fn Player.some_keys(self, edit rng: random.Rng) -> Text {
  if @carried is not none { return escape }
  match rng.below(10) {
    0 => "z".repeat(rng.between(1, 3))
    1 => rng.sample("hjkldxsuzcy{escape}".char_list(), 4).map(key => "{key}").join("")
    else => match @model.some_move(edit rng) {
      :drop(room) => "{@walk_to(room)}d"
      :drop_stopped => "x".repeat(rng.between(1, 2))
      :use(room) => "{@walk_to(room)}u"
      :shift(room, spot) =>
        "{@walk_to(room)}s{walk(@model.tiles.get(room)?.spot else @cursor, spot)}s"
      :cross => "c".repeat(rng.between(1, 3)) + "y".repeat(rng.below(2))
    }
  }
}

test "every screen of a random voyage shows what the model has" (seed: u32) {
  set_time_limit(120s)
  var rng = random.new(seed)
  size = if rng.below(2) == 0 { (80, 24) } else { (rng.between(80, 100), rng.between(24, 44)) }
  var sitting = Sitting(seed, size)
  for _ in 0..100 {
    if sitting.player.model.ahead.is_empty() { break }
    sitting.type_keys(sitting.player.some_keys(edit rng))
  }

  sitting.expect_log()
}

test "the screens that once went wrong, and the most crowded ones, show what the model has" {
  (deal, keys) = each((80, "u"), (363, "kkujjhhcu"), (1, "hhhkkkdlljjdllllllkud"))
  var sitting = Sitting(u32(deal))
  sitting.type_keys(keys)
  sitting.expect_log()
}

test "the screens around an x that cuts rooms off show what the model has" {
  (deal, keys) = each((1, "ldhhhh"), (1, "khujldhh"), (39, "hhhhhd"))
  var sitting = Sitting(u32(deal))
  sitting.type_keys("{keys}xdxzxxzxxxxx")
  sitting.expect_log()
}

test "the screens around a crossing with no move show what the model has" {
  var sitting = Sitting(1)
  sitting.type_keys(keep_and_aviary + "ccccyycdczcxc{escape}dzcydccc")
  expect sitting.game.app.voyage.crossed == 6
  sitting.expect_log()
}

test "a first screen shows what the model has, with the cursor on any square" {
  set_time_limit(120s)
  var sitting = Sitting(u32(each(1, 80, 363, 770)))
  sitting.tour()
}

// The keys that take deal 4 over each peak, with more comfort than the random player keeps.
const careful_legs: [Str] = [
  "hhhhdlllluhhhslkkkshkdhhjjjulllldllldhhhhhhhhkkdlllllljjjdc",
  "hhhhhkulllllshhhkkksjuc",
  "hhjjullkkujjsllshhkkdlljjjdlllkkkdc",
  "hhhhhhhjjusllslldlldhhhhhhhdc",
  "kdllljuhshkkslljjdlllllkdc",
  "hdhhhhhhksllshjdc",
  "lllluhkuljshhhjsc",
]

test "a castle that stays rich shows what the model has, on any square after every peak" {
  set_time_limit(120s)
  var sitting = Sitting(4)
  for keys in careful_legs {
    sitting.type_keys(keys)
    sitting.tour()
  }

  expect sitting.game.app.voyage.score() == 69
  sitting.expect_log()
}
