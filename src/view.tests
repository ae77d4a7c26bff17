// A Session runs the view with no terminal. These tests play deal 1, unless they name another.
import random
import ./rooms
import ./story

// By default this waits until whatever was dropped has fallen out of sight.
fn frame_after(keys: Str, size: (Size, Size) = (80, 24), beats: Size = 14, deal: u32 = 1) -> Frame {
  var app = App.new(deal), session = ui.Session.new(size)
  session.send_keys(keys, uses_alt: false)
  for _ in 0..beats {
    _ = render(edit session, edit app)
    session.advance(45ms)
  }

  render(edit session, edit app)
}

fn render(edit session: ui.Session, edit app: App) -> Frame {
  session.render((edit provider) => with ui.View = edit provider { show(edit app) })
}

// Returns the text on the screen after these keys are typed.
fn screen_after(keys: Str) -> Text { frame_after(keys).text() }

// The next mountain's card, and then the room under the cursor.
fn highlighted_after(keys: Str) -> List<Text> {
  ui.highlighted_text(frame_after(keys)).lines().map(line => Text(line))
}

test "the castle shows all thirty rooms" {
  expect rooms.Room.all.all(room => screen_after("").contains(room.title))
}

test "the cursor starts on the ballroom, and d throws it overboard" {
  expect highlighted_after("") == ["Molehill", "148t  ◄20►", "Ballroom", "18t* 17♥"]
  expect not screen_after("d").contains("█Ballroom")
  expect screen_after("dd").contains("There's no room there.")
}

test "a dropped room falls out of sight" {
  rows = [0, 4, 6, 14].map(beats => {
    frame_after("d", beats: beats)
      .text()
      .lines()
      .first_items(17)
      .find_where(line => line.contains("Ballroom"))
  })

  expect rows == [some(10), some(12), some(14), none]
}

test "arrows and hjkl move the cursor, which stops at the edges" {
  expect screen_after("\x1b[A\x1b[C\x1b[Cd") == screen_after("klld")
  expect screen_after("\x1b[B\x1b[Dd") == screen_after("jhd")
  expect highlighted_after("hhhhhhhhhjjjjjllll")[2] == "Keep"
}

// The screen's words, however they're wrapped.
fn words_after(keys: Str, deal: u32 = 1) -> Text {
  frame_after(keys, deal: deal).text().replace("\n", " ").words().list().join(" ")
}

test "the chosen room says what it needs, where that comes from and what it likes" {
  expect words_after("").contains("Needs ϟ power (Dynamo) and ♣ food (Kitchen).")
  expect words_after("").contains("+2♥ beside: Music, Stairs, Gallery ✓, Cellar.")
  expect words_after("l").contains("Sends ϟ power 4 steps.")
  expect words_after("ldh").contains("Needs ϟ power (has none)")
}

test "a stopped room ticks no neighbor" {
  expect words_after("hjjd ljj", deal: 2)
    .contains("+2♥ beside: Study, Hearth. x drops the stopped rooms.")
  expect words_after("hjjd ljj z", deal: 2).contains("+2♥ beside: Study, Hearth ✓.")
}

test "a drop is previewed on the tiles and in words, which the log then repeats" {
  losses = "Throw the Theatre overboard: -21t, -95♥. Cut off: Mill, Pump, Music. "
    + "No water: Boiler, Baths. No heat: Dynamo, Kitchen, Parlour, Bedroom. "
    + "No power: Crane, Joinery, Ballroom, Gallery, Library, Study. No food: Dining, Nursery."

  expect words_after("hhh").contains("d {losses}")
  expect screen_after("hhh").count("▼ falls") == 3 and screen_after("hhh").count("✗ stops") == 14
  expect screen_after("h").contains("17→15♥")
  expect words_after("hhhd").contains("Log: {losses}")
}

test "the load, the lean and the comfort are shown, with what the drop would make of them" {
  words = words_after("h")
  expect words.contains("Load 166t → 160t") and words.contains("max 148t, 18t over")
  expect words.contains("Lean ◄9 → 3►") and words.contains("calm: ◄20 to 20►")
  expect words.contains("Comfort 128♥ → 120♥")
  expect words_after("hhh").contains("Lean ◄9 → 75►!")
}

test "c crosses once the castle is light enough" {
  expect screen_after("c").contains("too heavy") and not screen_after("").contains("cross now!")
  expect screen_after("d").contains("cross now!")
  expect screen_after("dc").contains("✓ crossed") and highlighted_after("dc")[0] == "Tea Cosy"
}

// Picks up the Pump, from halfway up the left tower, and carries it to the square on its right.
const carry_pump = "hhhksl"

test "a shift is previewed as it's carried, and made with s, Enter or Space" {
  losses = "Shift the Pump 1 right: -10t, -95♥. Cut off: Mill, Music. No water: Boiler, Baths."
  expect words_after(carry_pump).contains("s {losses}")
  expect screen_after(carry_pump).contains("1 shift, 2 uses left")

  // The Pump has then stopped, and its description leaves no space for so long a log line.
  put_down = carry_pump + each("s", "\r", " ")
  expect words_after(put_down).contains("3 steps. x drops the stopped rooms. d Throw the Pump")
  done = words_after("{put_down}k")
  expect done.contains("Log: {losses}") and done.contains("0 shifts, 2 uses left")
}

test "a shift says where it goes, in the preview and in the log" {
  words = "Shift the Ballroom 2 left and 1 up: -2♥. Less comfort: Ballroom."
  expect words_after("shhk").contains("s {words}")
  expect words_after("shhks").contains("Log: {words}")
  expect words_after("llkkshhhs").contains("Log: Shift the Cellar 3 left.")
}

test "Esc puts a carried room back, and other keys don't act on the castle meanwhile" {
  expect screen_after("{carry_pump}dc\x1b") == screen_after("hhhk")
}

test "a shift that can't be made says why" {
  expect screen_after("{carry_pump}ks").contains("Nothing would hold it up there.")
  expect screen_after("{carry_pump}ls").contains("That square is taken.")
  expect screen_after("{carry_pump}ss").contains("You have no shifts left")
  expect screen_after("jls").contains("The keep holds the balloon")
}

test "u uses a starred room, as it was offered" {
  ball = "Hold a ball in the Ballroom: +4♥. More comfort: Gallery, Baths."
  expect words_after("").contains("u {ball}")
  expect words_after("u").contains("Log: {ball}") and words_after("u").contains("1 use left")
  expect highlighted_after("u")[3] == "18t✓ 17♥"
  expect screen_after("uu").contains("That room has been used")
}

test "a long drop preview leaves the use's preview on the screen" {
  words = words_after("", deal: 80)
  expect words.contains("u Hold a ball in the Ballroom: +4♥. More comfort: Cellar, Baths. d Throw")
  expect words.contains("No food: Nursery.") and words.contains("q quit")
}

// In deal 363, this stokes the Boiler and goes to the Theatre, whose drop takes five rows to tell.
const crowd_the_panel = "kkujjhh"

test "a refusal beside six rows of previews takes the keys' row, until the cursor moves" {
  previews = words_after(crowd_the_panel, deal: 363).cut_text("u Put on a play").1 else ""
  (told, keys) = previews.cut_text(" d drop ")
  expect told.contains("Its help is lost: Boiler.") and keys is not none

  refused = words_after("{crowd_the_panel}c", deal: 363)
  expect refused.ends_with("{told} The castle is too heavy to clear this peak.")
  expect words_after("{crowd_the_panel}cl", deal: 363).ends_with("q quit")
}

test "a crowded panel doesn't hide the question about abandoning the voyage" {
  words = words_after("{crowd_the_panel}cq", deal: 363)
  expect words.ends_with("Orchard. y yes, abandon this voyage any other key sail on")
}

test "lift raises the limit, and a drop that would cost it says so" {
  expect screen_after("khuh").contains("max 156t, 10t over")
  expect screen_after("khu").contains("max 156→148t, 10t over")
  expect words_after("khuhh").contains("Its help is lost: Boiler.")
  expect screen_after("khuhhd").contains("max 148t")
}

test "a drop that loses lift doesn't look light enough by that lift" {
  // This stokes the Boiler, drops the Parlour and goes back to the Boiler.
  keys = "khujjdkk"
  expect screen_after("{keys}d").contains("max 148t, 7t over")
  expect screen_after(keys).contains("Load 162t → 155t")
  expect screen_after(keys).contains("max 156→148t, 6t over")
}

test "a drop that loses the Ballast's help isn't marked as safe by that help" {
  screen = screen_after("hhhkkkdlljjdllllllku")
  expect screen.contains("calm: ◄35 to 35►") and screen.contains("Lean 21► → ◄27!")
  expect screen.contains("█○·────────────┼──────●─────··█")
}

test "a use that would unbalance the castle says so first" {
  // This drops the Ballroom and the Larder, and goes to the Joinery.
  keys = "dlllllkkkdjjj"
  expect screen_after(keys).contains("cross now!")
  expect screen_after("{keys}uc").contains("leans too far")
  expect words_after(keys).contains("around the Joinery: -2t. Lean ◄15 → ◄22! d Throw")
}

test "z takes back a drop, a shift or a use, but not a crossing" {
  expect screen_after("udzz") == screen_after("")
  expect screen_after("{carry_pump}sz") == screen_after("hhhkl")
  expect screen_after("dcz").contains("nothing to undo")
    and highlighted_after("dcz")[0] == "Tea Cosy"
}

// The game after these keys.
fn app_after(keys: Str, deal: u32) -> App {
  var app = App.new(deal), session = ui.Session.new((80, 24))
  session.send_keys(keys, uses_alt: false)
  _ = render(edit session, edit app)
  app
}

fn totals(app: App) -> (Int, Int, Int) {
  (app.voyage.castle.weight(), app.voyage.castle.comfort(), app.voyage.castle.lean())
}

const throw_stopped = "Throw the stopped rooms overboard:"

test "x drops every stopped room in one move, and z takes it back" {
  expect words_after("hjjdx", deal: 2)
    .contains("Log: {throw_stopped} -16t. Gone: Joinery, Library, Study. d drop")
  (before, after) = (app_after("hjjd", 2), app_after("hjjdx", 2))
  expect totals(after) == (144, 115, 53) and after.cursor == before.cursor
  expect (after.voyage.shifts_left, after.voyage.uses_left()) == (1, 2)

  undone = app_after("hjjdxz", 2)
  expect undone.voyage == before.voyage and totals(undone) == (160, 115, 10)
  expect undone.voyage.castle.stopped() == [:joinery, :library, :study]
  expect undone.voyage.log.map(entry => entry.move) == [:drop(:mill)]
}

test "the stopped rooms are seen to fall" {
  // They drift outwards, which takes a first letter off the screen's edge.
  for name in ["oinery", "ibrary", "tudy"] {
    rows = [0, 4, 14].map(beats => {
      frame_after("hjjdx", beats: beats, deal: 2)
        .text()
        .lines()
        .first_items(17)
        .find_where(line => line.contains(name))
    })

    expect rows[0] is some(row) and rows[1..] == [some(row + 2), none]
  }
}

test "x is refused if no room has stopped" {
  expect words_after("hhhhdx", deal: 3)
    .contains("Log: {throw_stopped} -18t. Gone: Dynamo, Crane, Joinery, Parlour.")
  expect totals(app_after("hhhhdx", 3)) == (143, 124, 81)
  expect words_after("hhhhdxx", deal: 3).contains("No room has stopped.")
  expect app_after("hhhhdxx", 3).voyage == app_after("hhhhdx", 3).voyage
}

test "x leaves the rooms that a previewed drop would stop" {
  expect words_after("hhhx").contains("No room has stopped.")
  expect words_after("hhhx").contains("Load 166t")
    and words_after("hhhxz").contains("nothing to undo")
}

test "x leaves a room that a shift has started again" {
  keys = "hjjdhjskksx"
  expect words_after(keys, deal: 2).contains("Log: {throw_stopped} -13t. Gone: Joinery, Library.")
  expect totals(app_after(keys, 2)) == (147, 118, 41)
  expect words_after(keys, deal: 2).contains("0 shifts, 2 uses left")
}

test "x can unbalance the castle" {
  expect words_after("lljdxc", deal: 2).contains("leans too far")
  (weight, _, lean) = totals(app_after("lljdx", 2))
  expect (weight, lean) == (142, -21)
}

test "a stopped room's description and the rules name x" {
  expect words_after("jjjdk", deal: 2).contains("x drops the stopped rooms. d Throw the Parlour")
  expect not words_after("jjjdkk", deal: 2).contains("x drops")
  expect words_after("?").contains("x throws all the stopped rooms overboard")
}

test "a carried room's description doesn't name x" {
  parlour = "Parlour. Needs ▲ heat (has none). +2♥ beside: Tearoom."
  expect words_after("jjjd k s", deal: 2).contains("{parlour} Carry it")
  expect words_after("jjjd k s\x1b", deal: 2).contains("{parlour} x drops the stopped rooms.")
}

test "x does nothing while a room is carried, or after arrival" {
  expect frame_after("jjjdksx", deal: 2).text() == frame_after("jjjdks", deal: 2).text()
  expect words_after("jjjdksx\x1b", deal: 2).contains("Load 161t")
  expect words_after("jjjdksx\x1bx", deal: 2).contains("Log: {throw_stopped} -4t. Gone: Parlour.")

  // The second arrives with the Aviary stopped.
  keys = each("{bare_keep}ccccccc", "ldjhdllkdjldhskhsc{"cy".repeat(6)}")
  expect screen_after(keys).contains("You arrive") and screen_after("{keys}x") == screen_after(keys)
}

test "an x that would cut off working rooms is previewed first, and the log repeats that" {
  losses = "{throw_stopped} -97t, -78♥. "
    + "Gone: Crane, Joinery, Ballroom, Gallery, Library, Study. "
    + "Cut off: Cistern, Mill, Larder, Pump, Ballast, Stairs, Theatre, Music, Dining, Parlour. "
    + "No water: Boiler, Garden, Kitchen, Tearoom, Baths, Orchard. No heat: Bedroom. "
    + "No food: Nursery, Aviary."

  warned = words_after("ldx")
  expect warned.contains("Press x again to lose those too. x {losses}")
  expect warned.contains("Load 162t → 65t") and warned.ends_with("any other key keep them")
  expect app_after("ldx", 1).voyage == app_after("ld", 1).voyage
  expect words_after("ldxx").contains("Log: {losses}")
  expect screen_after("ldxxz") == screen_after("ld")
}

test "any key but x only closes its warning" (key: Key, mods: tui.Mods) {
  if key is :char('x') and mods is :plain { return }
  var app = app_after("ldhx", 1), session = ui.Session.new((80, 24))
  while app.fall is not none { app.keep_falling() }
  session.send_event(:key(key, mods))
  expect render(edit session, edit app).text() == screen_after("ldh")
}

// Drops the three rooms that touch the keep, and so everything else.
const bare_keep = "jdkldjld"

test "the score is shown on arrival" {
  words = words_after("{bare_keep}ccccccc")
  expect words.contains("You arrive with 2 comfort.")
  expect words.contains("Your dearest sacrifice was for Molehill. Throw the Aviary overboard")
}

// In deal 22, this leaves a castle that suits both of the first two peaks.
const suit_two_peaks = "hhkkd lljju ksllljjjs hhhu d hhkd jd lllkd "

fn last_logged(keys: Str, deal: u32) -> Text? {
  copy story.log_lines(app_after(keys, deal).voyage).last()
}

fn asks_to_cross(keys: Str, deal: u32) -> Bool {
  frame_after(keys, deal: deal).text().lines()[23].trim()
    == "y yes, cross with no move  any other key stay"
}

test "a doubled c crosses only one peak, and y then crosses the next" {
  expect last_logged("{suit_two_peaks}cc", 22) == "Over Molehill: 129t and 127♥ aboard."
  expect asks_to_cross("{suit_two_peaks}cc", 22) and not asks_to_cross("{suit_two_peaks}ccc", 22)
  expect words_after("{suit_two_peaks}ccc", deal: 22).contains("1 shift, 2 uses left")
  expect last_logged("{suit_two_peaks}ccccy", 22) == "Over Old Nob: 129t and 127♥ aboard."
}

test "c asks nothing after a move, unless that was undone" {
  expect last_logged("{suit_two_peaks}c hku c", 22) == "Over Old Nob: 129t and 131♥ aboard."
  expect asks_to_cross("{suit_two_peaks}c hku z c", 22)
}

test "c asks nothing if it's refused, or for the bare keep" {
  expect screen_after("dcc").contains("The castle is too heavy to clear this peak.")
  expect not asks_to_cross("dcc", 1)
  expect screen_after("ld hjd lld ccccccc").contains("You arrive with 2 comfort.")
}

test "any key but y only closes the question about crossing" (key: Key, mods: tui.Mods) {
  set_time_limit(120s)
  if key is :char('y') and mods is :plain { return }
  var app = app_after("{suit_two_peaks}chk", 22), session = ui.Session.new((80, 24))
  before = render(edit session, edit app).text()
  session.send_keys("c")
  session.send_event(:key(key, mods))
  expect render(edit session, edit app).text() == before
}

test "Tab shows the log, and no move can be made from there" {
  log = words_after("dc\t")
  expect log.contains("Throw the Ballroom overboard: -18t, -17♥.")
  expect log.contains("▲ Over Molehill: 148t and 111♥ aboard.")
  expect screen_after("\td\t") == screen_after("")
}

test "a long log opens at its end, and scrolls back" {
  // This drops every room, one at a time from the top.
  keys = "kkkkhhhh" + "{"dl".repeat(9)}hhhhhhhhj".repeat(5) + "ccccccc\t"
  expect screen_after(keys).contains("Over Sky Spike") and screen_after(keys).contains("You arrive")
  expect not screen_after(keys).contains("Throw the Music")
  expect screen_after(keys + "k".repeat(40)).contains("Throw the Music")
}

test "? shows the rules, which fit on one screen" {
  expect words_after("?").contains("Cross all seven")
    and words_after("?").contains("over the peak.")
  expect screen_after("?\x1b") == screen_after("")
}

test "n deals again, but asks first if that would abandon a voyage" {
  expect not screen_after("n\t").contains("deal 1\n")
  expect screen_after("dn").contains("abandon this voyage")
  expect screen_after("dnd") == screen_after("d")
  expect screen_after("dny").contains("Load 166t")
  expect screen_after("{bare_keep}cccccccn").contains("Load 166t")
}

test "Ctrl-X sails on, like any other key" { expect screen_after("dq\x18") == screen_after("d") }

test "any key but y closes the question, and only Ctrl-C does more" (key: Key, mods: tui.Mods) {
  if key is :char('y') and mods is :plain { return }
  var app = App.new(1), session = ui.Session.new((80, 24))
  session.send_keys("u")
  before = render(edit session, edit app).text()

  session.send_keys(each("n", "q"))
  session.send_event(:key(key, mods))
  expect render(edit session, edit app).text() == before
  expect session.has_quit() == (key is :char('c') and mods is :ctrl)
}

test "Alt with a letter leaves a page open, and a room carried" {
  (keys, letter, rest, load) = each(
    ("d\t", 'c', "\x1b", "Load 148t"),
    ("d\t", 'c', "\x1bz", "Load 166t"),
    ("shhk", 'd', "s", "Load 166t"),
  )

  var app = app_after(keys, 1), session = ui.Session.new((80, 24))
  session.send_keys("\x1b{letter}")
  expect render(edit session, edit app).text() == screen_after(keys)
  session.send_keys(rest, uses_alt: false)
  expect render(edit session, edit app).text().contains(load) and app.voyage.crossed == 0
}

test "the whole game fits on any terminal that's large enough" {
  text = frame_after("", (each(80, 133), each(24..45))).text()
  expect text.contains("Sky Spike") and text.contains("Larder") and text.contains("q quit")
}

test "a terminal that's too small says so, and takes no moves" {
  var app = App.new(1), session = ui.Session.new(each((79, 24), (80, 23)))
  session.send_keys("d")
  frame = render(edit session, edit app)
  expect frame.text().contains("Please enlarge") and app.voyage.log.is_empty()
}

test "no key makes a move while the previews are covered, or a question is open" {
  cover = each("\t", "?", "a", "n", "q")
  var app = App.new(1), session = ui.Session.new((80, 24))

  // After this drop, the cursor is on the Dynamo, and any of these keys would otherwise act.
  session.send_keys("dl{cover}{each("d", "s", "u", "z", "c")}", uses_alt: false)
  _ = render(edit session, edit app)
  expect app.voyage.log.size == 1 and app.carried is none
}

test "x makes no move from a page or a question" {
  expect app_after("hjjd{each("\t", "?", "a", "n", "q")}x", 2).voyage.log.size == 1
}

test "q quits at once on a terminal that's too small, even in the middle of a voyage" {
  var app = App.new(1), session = ui.Session.new((80, 24))
  session.send_keys("d")
  _ = render(edit session, edit app)
  session.resize((79, 24))
  session.send_keys("q")
  _ = render(edit session, edit app)
  expect app.is_under_way() and session.has_quit()
}

// Leaves out the spaces, since a line may break at other places too.
fn squeezed(text: Str) -> Text { text.replace("\n", "").replace(" ", "") }

test "whatever is typed, a drop or a shift logs just what was on the screen before it" (seed: u32) {
  set_time_limit(120s)
  var app = App.new(seed), session = ui.Session.new((80, 24))
  var rng = random.new(seed)
  var screen = render(edit session, edit app).text()
  for _ in 0..60 {
    logged = app.voyage.log.size
    key = rng.choice("hhjjkkllddssuzc".char_list()) else panic("there are keys")
    session.send_keys("{key}")
    before = replace(edit screen, render(edit session, edit app).text())
    if app.voyage.log.size > logged and key is 'd' | 's' {
      words = story.as_text(story.tell(app.voyage.log[logged]))
      expect squeezed(before).contains(squeezed(words))
    }
  }
}
