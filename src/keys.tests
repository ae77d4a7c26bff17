// The cursor and the moves. questions.tests, drop_stopped.tests and navigator.tests have the rest.
import ./game { Game }

test "the cursor starts on the ballroom, and d throws it overboard" {
  expect Game(1).highlighted() == ["Molehill", "148t  ◄20►", "Ballroom", "18t* 17♥"]
  expect not Game(1, "d").screen().contains("█Ballroom")
  expect Game(1, "dd").screen().contains("There's no room there.")
}

test "arrows and hjkl move the cursor, which stops at the edges" {
  expect Game(1, "\x1b[A\x1b[C\x1b[Cd").screen() == Game(1, "klld").screen()
  expect Game(1, "\x1b[B\x1b[Dd").screen() == Game(1, "jhd").screen()
  expect Game(1, "hhhhhhhhhjjjjjllll").highlighted()[2] == "Keep"
}

// Picks up the Pump, from halfway up the left tower, and carries it to the square on its right.
const carry_pump = "hhhksl"

test "a shift is previewed as it's carried, and made with s, Enter or Space" {
  losses = "Shift the Pump 1 right: -10t, -95♥. Cut off: Mill, Music. No water: Boiler, Baths."
  expect Game(1, carry_pump).words().contains("s {losses}")
  expect Game(1, carry_pump).screen().contains("1 shift, 2 uses left")

  // The Pump has then stopped, and its description leaves no space for so long a log line.
  put_down = carry_pump + each("s", "\r", " ")
  expect Game(1, put_down).words().contains("3 steps. x drops the stopped rooms. d Throw the Pump")
  done = Game(1, "{put_down}k").words()
  expect done.contains("Log: {losses}") and done.contains("0 shifts, 2 uses left")
}

test "a shift says where it goes, in the preview and in the log" {
  words = "Shift the Ballroom 2 left and 1 up: -2♥. Less comfort: Ballroom."
  expect Game(1, "shhk").words().contains("s {words}")
  expect Game(1, "shhks").words().contains("Log: {words}")
  expect Game(1, "llkkshhhs").words().contains("Log: Shift the Cellar 3 left.")
}

test "Esc puts a carried room back, and other keys don't act on the castle meanwhile" {
  expect Game(1, "{carry_pump}dc\x1b").screen() == Game(1, "hhhk").screen()
}

test "a shift that can't be made says why" {
  expect Game(1, "{carry_pump}ks").screen().contains("Nothing would hold it up there.")
  expect Game(1, "{carry_pump}ls").screen().contains("That square is taken.")
  expect Game(1, "{carry_pump}ss").screen().contains("You have no shifts left")
  expect Game(1, "jls").screen().contains("The keep holds the balloon")
}

test "u uses a starred room, as it was offered" {
  ball = "Hold a ball in the Ballroom: +4♥. More comfort: Gallery, Baths."
  expect Game(1).words().contains("u {ball}")
  expect Game(1, "u").words().contains("Log: {ball}")
    and Game(1, "u").words().contains("1 use left")
  expect Game(1, "u").highlighted()[3] == "18t✓ 17♥"
  expect Game(1, "uu").screen().contains("That room has been used")
}

test "the Crane gives two more shifts, and a use that can't be made says why" {
  crane = Game(1, "ju").words()
  expect crane.contains("Log: Swing the Crane: 2 more shifts.")
  expect crane.contains("3 shifts, 1 use left")
  expect Game(1, "ju ku lu").words().contains("You have no uses left before this peak.")
  expect Game(1, "lju").words().contains("That room has no use but to be there.")
  expect Game(1, "ldhu").words().contains("That room isn't working.")
}

test "c crosses once the castle is light enough" {
  expect Game(1, "c").screen().contains("too heavy") and not Game(1).screen().contains("cross now!")
  expect Game(1, "d").screen().contains("cross now!")
  expect Game(1, "dc").screen().contains("✓ crossed")
    and Game(1, "dc").highlighted()[0] == "Tea Cosy"
}

test "z takes back a drop, a shift or a use, but not a crossing" {
  expect Game(1, "udzz").screen() == Game(1).screen()
  expect Game(1, "{carry_pump}sz").screen() == Game(1, "hhhkl").screen()
  expect Game(1, "dcz").screen().contains("nothing to undo")
    and Game(1, "dcz").highlighted()[0] == "Tea Cosy"
}

test "no key makes a move while the previews are covered, or a question is open" {
  // The first drop leaves the cursor on the Dynamo, and the second stops some rooms.
  (deal, start, key) = each((1, "dl", each("d", "s", "u", "z", "c")), (2, "hjjd", "x"))
  uncovered = Game(u32(deal), "{start}{key}").app
  expect uncovered.voyage.log.size != 1 or uncovered.carried is not none

  covered = Game(u32(deal), "{start}{each("\t", "?", "a", "n", "q")}{key}").app
  expect covered.voyage.log.size == 1 and covered.carried is none
}

test "Alt with a letter leaves a page open, and a room carried" {
  (keys, letter, rest, load) = each(
    ("d\t", 'c', "\x1b", "Load 148t"),
    ("d\t", 'c', "\x1bz", "Load 166t"),
    ("shhk", 'd', "s", "Load 166t"),
  )

  var game = Game(1, keys)
  game.press_at_once("\x1b{letter}")
  expect game.screen() == Game(1, keys).screen()
  game.press(rest)
  expect game.screen().contains(load) and game.app.voyage.crossed == 0
}
