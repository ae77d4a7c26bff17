// README.md's example has to run as it's shown.
import ./game { Game }

const readme: [u8] = embed "../README.md"

test "the picture is what deal 1 opens with" { expect readme.contains(Game(1).screen()) }

test "the first peak goes as it's told" {
  var game = Game(1, "hhh")
  expect game.screen().count("▼ falls") == 3 and game.screen().count("✗ stops") == 14
  expect game.words().contains("d Throw the Theatre overboard: -21t, -95♥.")
  game.press("lll")
  expect game.words().contains("d Throw the Ballroom overboard: -18t, -17♥.")
  game.press("u")
  expect game.words().contains("Ballroom: +4♥. More comfort: Gallery, Baths.")
  game.press("d")
  expect game.words().contains("cross now!")
  game.press("c")
  logged = "Over Molehill: 148t and 115♥ aboard."
  expect game.words().contains(logged) and readme.contains(logged)
  expect game.words().contains("max 133t, 15t over")
}
