import random
import extra/tui { Key }
import ./game { Game, bare_keep, escape, keep_and_aviary, squeezed, suit_two_peaks }
import ./rooms
import ./story

// The next mountain's card, and then the room under the cursor.
fn Game.highlighted(self) -> List<Text> {
  ui.highlighted_text(@frame).lines().map(line => Text(line))
}

// The row above the panel that has this name, once the view's own timer has beaten so many times.
fn row_while_falling(deal: u32, keys: Str, name: Str, beats: Size) -> Int? {
  var game = Game(deal)
  game.send(keys)
  game.draw()
  for _ in 0..beats {
    game.session.advance(45ms)
    game.draw()
  }

  expect (game.app.fall is none) == (beats >= 14)
  game.screen().lines().first_items(17).find_where(line => line.contains(name))
}

test "the castle shows all thirty rooms" {
  expect rooms.Room.all.all(room => Game(1).screen().contains(room.title))
}

test "the cursor starts on the ballroom, and d throws it overboard" {
  expect Game(1).highlighted() == ["Molehill", "148t  ◄20►", "Ballroom", "18t* 17♥"]
  expect not Game(1, "d").screen().contains("█Ballroom")
  expect Game(1, "dd").screen().contains("There's no room there.")
}

test "a dropped room falls out of sight" {
  rows = [0, 4, 6, 14].map(beats => row_while_falling(1, "d", "Ballroom", beats))
  expect rows == [some(10), some(12), some(14), none]
}

test "arrows and hjkl move the cursor, which stops at the edges" {
  expect Game(1, "\x1b[A\x1b[C\x1b[Cd").screen() == Game(1, "klld").screen()
  expect Game(1, "\x1b[B\x1b[Dd").screen() == Game(1, "jhd").screen()
  expect Game(1, "hhhhhhhhhjjjjjllll").highlighted()[2] == "Keep"
}

test "the chosen room says what it needs, where that comes from and what it likes" {
  expect Game(1).words().contains("Needs ϟ power (Dynamo) and ♣ food (Kitchen).")
  expect Game(1).words().contains("+2♥ beside: Music, Stairs, Gallery ✓, Cellar.")
  expect Game(1, "l").words().contains("Sends ϟ power 4 steps.")
  expect Game(1, "ldh").words().contains("Needs ϟ power (has none)")
}

test "a carried room is described as it would be put down, or else as it still stands" {
  // The Ballroom is over the Gallery's square, and then over a free one.
  expect Game(1, "sh").words().contains("+2♥ beside: Music, Stairs, Gallery ✓, Cellar. Carry it")
  free = Game(1, "shhk").words()
  expect free.contains("Needs ϟ power (Mill, Dynamo)") and not free.contains("✓")
}

test "a stopped room ticks no neighbor" {
  expect Game(2, "hjjd ljj")
    .words()
    .contains("+2♥ beside: Study, Hearth. x drops the stopped rooms.")
  expect Game(2, "hjjd ljj z").words().contains("+2♥ beside: Study, Hearth ✓.")
}

test "a drop is previewed on the tiles and in words, which the log then repeats" {
  losses = "Throw the Theatre overboard: -21t, -95♥. Cut off: Mill, Pump, Music. "
    + "No water: Boiler, Baths. No heat: Dynamo, Kitchen, Parlour, Bedroom. "
    + "No power: Crane, Joinery, Ballroom, Gallery, Library, Study. No food: Dining, Nursery."

  expect Game(1, "hhh").words().contains("d {losses}")
  expect Game(1, "hhh").screen().count("▼ falls") == 3
    and Game(1, "hhh").screen().count("✗ stops") == 14
  expect Game(1, "h").screen().contains("17→15♥")
  expect Game(1, "hhhd").words().contains("Log: {losses}")
}

test "the load, the lean and the comfort are shown, with what the drop would make of them" {
  words = Game(1, "h").words()
  expect words.contains("Load 166t → 160t") and words.contains("max 148t, 18t over")
  expect words.contains("Lean ◄9 → 3►") and words.contains("calm: ◄20 to 20►")
  expect words.contains("Comfort 128♥ → 120♥")
  expect Game(1, "hhh").words().contains("Lean ◄9 → 75►!")
}

test "the row of keys turns c green once the castle can cross" {
  (keys, label, style) = each(("", " cross ", palette.faint), ("d", " cross now! ", palette.good))
  expect Game(1, keys).frame.runs()[23].first_where(run => run.text.starts_with(label))?.style
    == style
}

test "c crosses once the castle is light enough" {
  expect Game(1, "c").screen().contains("too heavy") and not Game(1).screen().contains("cross now!")
  expect Game(1, "d").screen().contains("cross now!")
  expect Game(1, "dc").screen().contains("✓ crossed")
    and Game(1, "dc").highlighted()[0] == "Tea Cosy"
}

// Picks up the Pump, from halfway up the left tower, and carries it to the square on its right.
const carry_pump = "hhhksl"

test "a shift is previewed as it's carried, and made with s, Enter or Space" {
  losses = "Shift the Pump 1 right: -10t, -95♥. Cut off: Mill, Music. No water: Boiler, Baths."
  expect Game(1, carry_pump).words().contains("s {losses}")
  expect Game(1, carry_pump).screen().contains("1 shift, 2 uses left")

  // The Pump has then stopped, and its description leaves no space for so long a log line.
  put_down = carry_pump + each("s", "\r", " ")
  expect Game(1, put_down).words().contains("3 steps. x drops the stopped rooms. d Throw the Pump")
  done = Game(1, "{put_down}k").words()
  expect done.contains("Log: {losses}") and done.contains("0 shifts, 2 uses left")
}

test "a shift says where it goes, in the preview and in the log" {
  words = "Shift the Ballroom 2 left and 1 up: -2♥. Less comfort: Ballroom."
  expect Game(1, "shhk").words().contains("s {words}")
  expect Game(1, "shhks").words().contains("Log: {words}")
  expect Game(1, "llkkshhhs").words().contains("Log: Shift the Cellar 3 left.")
}

test "Esc puts a carried room back, and other keys don't act on the castle meanwhile" {
  expect Game(1, "{carry_pump}dc\x1b").screen() == Game(1, "hhhk").screen()
}

test "a shift that can't be made says why" {
  expect Game(1, "{carry_pump}ks").screen().contains("Nothing would hold it up there.")
  expect Game(1, "{carry_pump}ls").screen().contains("That square is taken.")
  expect Game(1, "{carry_pump}ss").screen().contains("You have no shifts left")
  expect Game(1, "jls").screen().contains("The keep holds the balloon")
}

test "u uses a starred room, as it was offered" {
  ball = "Hold a ball in the Ballroom: +4♥. More comfort: Gallery, Baths."
  expect Game(1).words().contains("u {ball}")
  expect Game(1, "u").words().contains("Log: {ball}")
    and Game(1, "u").words().contains("1 use left")
  expect Game(1, "u").highlighted()[3] == "18t✓ 17♥"
  expect Game(1, "uu").screen().contains("That room has been used")
}

test "the Crane gives two more shifts, and a use that can't be made says why" {
  crane = Game(1, "ju").words()
  expect crane.contains("Log: Swing the Crane: 2 more shifts.")
  expect crane.contains("3 shifts, 1 use left")
  expect Game(1, "ju ku lu").words().contains("You have no uses left before this peak.")
  expect Game(1, "lju").words().contains("That room has no use but to be there.")
  expect Game(1, "ldhu").words().contains("That room isn't working.")
}

test "a long drop preview leaves the use's preview on the screen" {
  words = Game(80).words()
  expect words.contains("u Hold a ball in the Ballroom: +4♥. More comfort: Cellar, Baths. d Throw")
  expect words.contains("No food: Nursery.") and words.contains("q quit")
}

// In deal 363, this stokes the Boiler and goes to the Theatre, whose drop takes five rows to tell.
const crowd_the_panel = "kkujjhh"

test "a refusal beside six rows of previews takes the keys' row, until the cursor moves" {
  previews = Game(363, crowd_the_panel).words().cut_text("u Put on a play").1 else ""
  (told, keys) = previews.cut_text(" d drop ")
  expect told.contains("Its help is lost: Boiler.") and keys is not none

  refused = Game(363, "{crowd_the_panel}c").words()
  expect refused.ends_with("{told} The castle is too heavy to clear this peak.")
  expect Game(363, "{crowd_the_panel}cl").words().ends_with("q quit")
}

test "a crowded panel doesn't hide the question about abandoning the voyage" {
  words = Game(363, "{crowd_the_panel}cq").words()
  expect words.ends_with("Orchard. y yes, abandon this voyage any other key sail on")
}

test "lift raises the limit, and a drop that would cost it says so" {
  expect Game(1, "khuh").screen().contains("max 156t, 10t over")
  expect Game(1, "khu").screen().contains("max 156→148t, 10t over")
  expect Game(1, "khuhh").words().contains("Its help is lost: Boiler.")
  expect Game(1, "khuhhd").screen().contains("max 148t")
}

test "a drop that loses lift doesn't look light enough by that lift" {
  // This stokes the Boiler, drops the Parlour and goes back to the Boiler.
  keys = "khujjdkk"
  expect Game(1, "{keys}d").screen().contains("max 148t, 7t over")
  expect Game(1, keys).screen().contains("Load 162t → 155t")
  expect Game(1, keys).screen().contains("max 156→148t, 6t over")
}

test "a drop that loses the Ballast's help isn't marked as safe by that help" {
  screen = Game(1, "hhhkkkdlljjdllllllku").screen()
  expect screen.contains("calm: ◄35 to 35►") and screen.contains("Lean 21► → ◄27!")
  expect screen.contains("█○·────────────┼──────●─────··█")
}

test "a use that would unbalance the castle says so first" {
  // This drops the Ballroom and the Larder, and goes to the Joinery.
  keys = "dlllllkkkdjjj"
  expect Game(1, keys).screen().contains("cross now!")
  expect Game(1, "{keys}uc").screen().contains("leans too far")
  expect Game(1, keys).words().contains("around the Joinery: -2t. Lean ◄15 → ◄22! d Throw")
}

test "z takes back a drop, a shift or a use, but not a crossing" {
  expect Game(1, "udzz").screen() == Game(1).screen()
  expect Game(1, "{carry_pump}sz").screen() == Game(1, "hhhkl").screen()
  expect Game(1, "dcz").screen().contains("nothing to undo")
    and Game(1, "dcz").highlighted()[0] == "Tea Cosy"
}

fn totals(app: App) -> (Int, Int, Int) {
  (app.voyage.castle.weight(), app.voyage.castle.comfort(), app.voyage.castle.lean())
}

const throw_stopped = "Throw the stopped rooms overboard:"

test "x drops every stopped room in one move, and z takes it back" {
  expect Game(2, "hjjdx")
    .words()
    .contains("Log: {throw_stopped} -16t. Gone: Joinery, Library, Study. d drop")
  (before, after) = (Game(2, "hjjd").app, Game(2, "hjjdx").app)
  expect totals(after) == (144, 115, 53) and after.cursor == before.cursor
  expect (after.voyage.shifts_left, after.voyage.uses_left()) == (1, 2)

  undone = Game(2, "hjjdxz").app
  expect undone.voyage == before.voyage and totals(undone) == (160, 115, 10)
  expect undone.voyage.castle.stopped() == [:joinery, :library, :study]
  expect undone.voyage.log.map(entry => entry.move) == [:drop(:mill)]
}

test "the stopped rooms are seen to fall" {
  // They drift outwards, which takes a first letter off the screen's edge.
  for name in ["oinery", "ibrary", "tudy"] {
    rows = [0, 4, 14].map(beats => row_while_falling(2, "hjjdx", name, beats))
    expect rows[0] is some(row) and rows[1..] == [some(row + 2), none]
  }
}

test "x is refused if no room has stopped" {
  expect Game(3, "hhhhdx")
    .words()
    .contains("Log: {throw_stopped} -18t. Gone: Dynamo, Crane, Joinery, Parlour.")
  expect totals(Game(3, "hhhhdx").app) == (143, 124, 81)
  expect Game(3, "hhhhdxx").words().contains("No room has stopped.")
  expect Game(3, "hhhhdxx").app.voyage == Game(3, "hhhhdx").app.voyage
}

test "x leaves the rooms that a previewed drop would stop" {
  expect Game(1, "hhhx").words().contains("No room has stopped.")
  expect Game(1, "hhhx").words().contains("Load 166t")
    and Game(1, "hhhxz").words().contains("nothing to undo")
}

test "x leaves a room that a shift has started again" {
  keys = "hjjdhjskksx"
  expect Game(2, keys).words().contains("Log: {throw_stopped} -13t. Gone: Joinery, Library.")
  expect totals(Game(2, keys).app) == (147, 118, 41)
  expect Game(2, keys).words().contains("0 shifts, 2 uses left")
}

test "x can unbalance the castle" {
  expect Game(2, "lljdxc").words().contains("leans too far")
  (weight, _, lean) = totals(Game(2, "lljdx").app)
  expect (weight, lean) == (142, -21)
}

test "a stopped room's description and the rules name x" {
  expect Game(2, "jjjdk").words().contains("x drops the stopped rooms. d Throw the Parlour")
  expect not Game(2, "jjjdkk").words().contains("x drops")
  expect Game(1, "?").words().contains("x throws all the stopped rooms overboard")
}

test "a carried room's description doesn't name x" {
  parlour = "Parlour. Needs ▲ heat (has none). +2♥ beside: Tearoom."
  expect Game(2, "jjjd k s").words().contains("{parlour} Carry it")
  expect Game(2, "jjjd k s\x1b").words().contains("{parlour} x drops the stopped rooms.")
}

test "x does nothing while a room is carried, or after arrival" {
  expect Game(2, "jjjdksx").screen() == Game(2, "jjjdks").screen()
  expect Game(2, "jjjdksx\x1b").words().contains("Load 161t")
  expect Game(2, "jjjdksx\x1bx").words().contains("Log: {throw_stopped} -4t. Gone: Parlour.")

  // The second arrives with the Aviary stopped.
  keys = each("{bare_keep}ccccccc", "{keep_and_aviary}c{"cy".repeat(6)}")
  expect Game(1, keys).screen().contains("You arrive")
    and Game(1, "{keys}x").screen() == Game(1, keys).screen()
}

test "an x that would cut off working rooms is previewed first, and the log repeats that" {
  losses = "{throw_stopped} -97t, -78♥. "
    + "Gone: Crane, Joinery, Ballroom, Gallery, Library, Study. "
    + "Cut off: Cistern, Mill, Larder, Pump, Ballast, Stairs, Theatre, Music, Dining, Parlour. "
    + "No water: Boiler, Garden, Kitchen, Tearoom, Baths, Orchard. No heat: Bedroom. "
    + "No food: Nursery, Aviary."

  warned = Game(1, "ldx").words()
  expect warned.contains("Press x again to lose those too. x {losses}")
  expect warned.contains("Load 162t → 65t") and warned.ends_with("any other key keep them")
  expect Game(1, "ldx").app.voyage == Game(1, "ld").app.voyage
  expect Game(1, "ldxx").words().contains("Log: {losses}")
  expect Game(1, "ldxxz").screen() == Game(1, "ld").screen()
}

test "the arrival gives the score, the next rank and the dearest sacrifice" {
  words = Game(1, "{bare_keep}ccccccc").words()
  expect words.contains("You arrive with 2 comfort.")
  expect words.contains("With 12 it would have been a garret.")
  expect words.contains("Your dearest sacrifice was for Molehill. Throw the Aviary overboard")
}

test "the dearest sacrifice is left out if the record of asking leaves no space for it" {
  words = Game(1, "{bare_keep}a{escape}ccccccc").words()
  expect words.contains("You asked the navigator before 1 of 7 peaks.")
  expect words.contains("With 12 it would have been a garret.") and not words.contains("sacrifice")
}

fn last_logged(keys: Str, deal: u32) -> Text? {
  copy story.log_lines(Game(deal, keys).app.voyage).last()
}

fn asks_to_cross(keys: Str, deal: u32) -> Bool {
  Game(deal, keys).screen().lines()[23].trim() == "y yes, cross with no move  any other key stay"
}

test "a refusal stays above the question about leaving, and after it" {
  expect Game(1, "ddq").words().contains("There's no room there. y yes, abandon this voyage")
  expect Game(1, "ddqw").words().contains("There's no room there. d drop")
}

test "a refusal gives way to the log when c asks" {
  refusal = "There's nothing to undo since the last peak."
  expect Game(22, "{suit_two_peaks}cz").words().contains(refusal)
  asked = Game(22, "{suit_two_peaks}czc").words()
  expect asked.contains("Log: Over Molehill: 129t and 127♥ aboard. y yes, cross with no move")
  expect not asked.contains(refusal)
}

test "a doubled c crosses only one peak, and y then crosses the next" {
  expect last_logged("{suit_two_peaks}cc", 22) == "Over Molehill: 129t and 127♥ aboard."
  expect asks_to_cross("{suit_two_peaks}cc", 22) and not asks_to_cross("{suit_two_peaks}ccc", 22)
  expect Game(22, "{suit_two_peaks}ccc").words().contains("1 shift, 2 uses left")
  expect last_logged("{suit_two_peaks}ccccy", 22) == "Over Old Nob: 129t and 127♥ aboard."
}

test "c asks nothing after a move, unless that was undone" {
  expect last_logged("{suit_two_peaks}c hku c", 22) == "Over Old Nob: 129t and 131♥ aboard."
  expect asks_to_cross("{suit_two_peaks}c hku z c", 22)
}

test "c asks nothing if it's refused, or for the bare keep" {
  expect Game(1, "dcc").screen().contains("The castle is too heavy to clear this peak.")
  expect not asks_to_cross("dcc", 1)
  expect Game(1, "{bare_keep}ccccccc").screen().contains("You arrive with 2 comfort.")
}

test "Tab shows the log, and no move can be made from there" {
  log = Game(1, "dc\t").words()
  expect log.contains("Throw the Ballroom overboard: -18t, -17♥.")
  expect log.contains("▲ Over Molehill: 148t and 111♥ aboard.")
  expect Game(1, "\td\t").screen() == Game(1).screen()
}

test "an empty log says so, and a key right behind Esc leaves it open, unless that's Esc too" {
  (keys, is_open) = each(("", true), ("{escape}\t", true), ("{escape}{escape}", false))
  var game = Game(1, "\t")
  game.press_at_once(keys)
  expect game.screen().contains("Nothing has been thrown overboard yet.") == is_open
}

test "a long log opens at its end, and scrolls back" {
  // This drops every room, one at a time from the top.
  keys = "kkkkhhhh" + "{"dl".repeat(9)}hhhhhhhhj".repeat(5) + "ccccccc\t"
  expect Game(1, keys).screen().contains("Over Sky Spike")
    and Game(1, keys).screen().contains("You arrive")
  expect not Game(1, keys).screen().contains("Throw the Music")
  expect Game(1, keys + "k".repeat(40)).screen().contains("Throw the Music")
}

test "? shows the rules, which fit on one screen" {
  words = Game(1, "?").words()
  expect words.contains("Cross all seven") and words.contains("over the peak.")
  expect words.contains("It costs nothing, but the arrival counts it. arrows scroll")
  expect Game(1, "?\x1b").screen() == Game(1).screen()
}

test "n deals again, but asks first if that would abandon a voyage" {
  expect not Game(1, "n\t").screen().contains("deal 1\n")
  expect Game(1, "dn").screen().contains("abandon this voyage")
  expect Game(1, "dnd").screen() == Game(1, "d").screen()
  expect Game(1, "dny").screen().contains("Load 166t")
  expect Game(1, "{bare_keep}cccccccn").screen().contains("Load 166t")
}

test "Ctrl-X sails on, like any other key" {
  expect Game(1, "dq\x18").screen() == Game(1, "d").screen()
}

test "any key but yes only closes a question, and only Ctrl-C does more" (
  key: Key,
  mods: tui.Mods,
) {
  set_time_limit(120s)
  questions: [(u32, Text, Str, Char)] = [
    (1, "u", "n", 'y'),
    (1, "u", "q", 'y'),
    (22, "{suit_two_peaks}chk", "c", 'y'),
    (1, "ldh", "x", 'x'),
  ]

  for (deal, start, opener, yes) in questions {
    if key == :char(yes) and mods is :plain { continue }
    var game = Game(deal, start)
    before = game.screen()
    game.press(opener)
    expect game.screen().contains("any other key")
    game.press_key(key, mods)
    expect game.screen() == before
    expect game.session.has_quit() == (key is :char('c') and mods is :ctrl)
  }
}

test "Alt with a letter leaves a page open, and a room carried" {
  (keys, letter, rest, load) = each(
    ("d\t", 'c', "\x1b", "Load 148t"),
    ("d\t", 'c', "\x1bz", "Load 166t"),
    ("shhk", 'd', "s", "Load 166t"),
  )

  var game = Game(1, keys)
  game.press_at_once("\x1b{letter}")
  expect game.screen() == Game(1, keys).screen()
  game.press(rest)
  expect game.screen().contains(load) and game.app.voyage.crossed == 0
}

test "the whole game fits on any terminal that's large enough" {
  text = Game(1, size: (each(80, 133), each(24..45))).screen()
  expect text.contains("Sky Spike") and text.contains("Larder") and text.contains("q quit")
}

test "a terminal that's too small says so, and takes no moves" {
  game = Game(1, "d", size: each((79, 24), (80, 23)))
  expect game.screen().contains("Please enlarge") and game.app.voyage.log.is_empty()
}

test "no key makes a move while the previews are covered, or a question is open" {
  // The first drop leaves the cursor on the Dynamo, and the second stops some rooms.
  (deal, start, key) = each((1, "dl", each("d", "s", "u", "z", "c")), (2, "hjjd", "x"))
  uncovered = Game(u32(deal), "{start}{key}").app
  expect uncovered.voyage.log.size != 1 or uncovered.carried is not none

  covered = Game(u32(deal), "{start}{each("\t", "?", "a", "n", "q")}{key}").app
  expect covered.voyage.log.size == 1 and covered.carried is none
}

test "a warning stays open while the terminal is too small, and isn't answered there" {
  var game = Game(1, "ldx")
  game.resize((79, 24))
  game.press("x")
  game.resize((80, 24))
  expect game.screen().contains("Press x again") and game.screen().contains("Load 162t → 65t")
  game.press("x")
  expect game.app.voyage.log.last()?.move == :drop_stopped
}

test "q quits at once on a terminal that's too small, even in the middle of a voyage" {
  var game = Game(1, "d")
  game.resize((79, 24))
  game.press("q")
  expect game.app.is_under_way() and game.session.has_quit()
}

test "whatever is typed, a drop or a shift logs just what was on the screen before it" (seed: u32) {
  set_time_limit(120s)
  var game = Game(seed), rng = random.new(seed)
  for _ in 0..60 {
    (logged, before) = (game.app.voyage.log.size, game.screen())
    key = rng.choice("hhjjkkllddssuzc".char_list()) else panic("there are keys")

    // This doesn't wait, so the preview has to be there even while rooms are falling.
    game.send("{key}")
    game.draw()
    if game.app.voyage.log.get(logged) is some(entry) and key is 'd' | 's' {
      expect squeezed(before).contains(squeezed(story.as_text(story.tell(entry))))
    }
  }
}
