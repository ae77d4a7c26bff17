import ./game { Game, escape }

test "Tab shows the log, and no move can be made from there" {
  log = Game(1, "dc\t").words()
  expect log.contains("Throw the Ballroom overboard: -18t, -17♥.")
  expect log.contains("▲ Over Molehill: 148t and 111♥ aboard.")
  expect Game(1, "\td\t").screen() == Game(1).screen()
}

test "an empty log says so, and a key right behind Esc leaves it open, unless that's Esc too" {
  (keys, is_open) = each(("", true), ("{escape}\t", true), ("{escape}{escape}", false))
  var game = Game(1, "\t")
  game.press_at_once(keys)
  expect game.screen().contains("Nothing has been thrown overboard yet.") == is_open
}

test "a long log opens at its end, and scrolls back" {
  // This drops every room, one at a time from the top.
  keys = "kkkkhhhh" + "{"dl".repeat(9)}hhhhhhhhj".repeat(5) + "ccccccc\t"
  expect Game(1, keys).screen().contains("Over Sky Spike")
    and Game(1, keys).screen().contains("You arrive")
  expect not Game(1, keys).screen().contains("Throw the Music")
  expect Game(1, keys + "k".repeat(40)).screen().contains("Throw the Music")
}

test "? shows the rules, which fit on one screen" {
  words = Game(1, "?").words()
  expect words.contains("Cross all seven") and words.contains("over the peak.")
  expect words.contains("It costs nothing, but the arrival counts it. arrows scroll")
  expect Game(1, "?\x1b").screen() == Game(1).screen()
}
