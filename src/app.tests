import ./game { Game, escape, suit_two_peaks }

// Drops the rooms one at a time, which takes more steps than the navigator would.
fn long_course(start: Voyage) -> Course {
  var voyage = copy start, moves = List<Move>()
  while voyage.castle.tiles.size > 1 {
    for room in Room.all {
      next = voyage.after(:drop(room)) catch _ { continue }
      if next.castle.tiles.size < voyage.castle.tiles.size - 1 { continue }
      moves.push(:drop(room))
      voyage = next
    }
  }

  Course.of(start, moves + [:cross]) else panic("the bare keep can cross")
}

fn long_page_after(keys: Str) -> Text {
  var game = Game(1)
  game.app.advice = Advice { course: long_course(game.app.voyage) }
  game.press(keys)
  game.screen()
}

test "a long course opens at its first step, and scrolls above its figures" {
  top = long_page_after("a")
  expect top.contains(" 1.  Throw") and not top.contains("Over Molehill")
  bottom = long_page_after("a" + each("j", "\x1b[B").repeat(40))
  expect bottom.contains("30. Over Molehill") and not bottom.contains(" 1.  Throw")
  expect top.contains("At the crossing") and bottom.contains("At the crossing")
  expect long_page_after(each("ajjjkkk", "ajjj\x1ba", "\t\ta")) == top
}

test "the question about crossing keeps the following, unless it's answered with y" {
  var game = Game(22, "{suit_two_peaks}c")
  course = Course.of(game.app.voyage, [:use(:ballroom), :cross]) else panic("that's allowed")
  game.app.advice = Advice { course }
  game.press("a\r")
  following = game.screen()
  expect following.contains("step 1 of 2: press u.")

  game.press("c")
  expect game.screen().contains("cross with no move")
  expect game.screen().contains("step 1 of 2: use the Ballroom.")
  game.press(each("c", "d", "u", "z", escape))
  expect game.screen() == following
  game.press("cy")
  expect not game.screen().contains("Navigator") and game.app.voyage.crossed == 2
}
