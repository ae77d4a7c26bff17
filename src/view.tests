import ./game { Game }

test "the whole game fits on any terminal that's large enough" {
  text = Game(1, size: (each(80, 133), each(24..45))).screen()
  expect text.contains("Sky Spike") and text.contains("Larder") and text.contains("q quit")
}

test "a terminal that's too small says so, and takes no moves" {
  game = Game(1, "d", size: each((79, 24), (80, 23)))
  expect game.screen().contains("Please enlarge") and game.app.voyage.log.is_empty()
}

test "a warning stays open while the terminal is too small, and isn't answered there" {
  var game = Game(1, "ldx")
  game.resize((79, 24))
  game.press("x")
  game.resize((80, 24))
  expect game.screen().contains("Press x again") and game.screen().contains("Load 162t → 65t")
  game.press("x")
  expect game.app.voyage.log.last()?.move == :drop_stopped
}

test "q quits at once on a terminal that's too small, even in the middle of a voyage" {
  var game = Game(1, "d")
  game.resize((79, 24))
  game.press("q")
  expect game.app.is_under_way() and game.session.has_quit()
}
