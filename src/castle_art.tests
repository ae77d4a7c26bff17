import ./game { Game }

test "the castle shows all thirty rooms" {
  expect rooms.Room.all.all(room => Game(1).screen().contains(room.title))
}

// The row above the panel that has this name, once the view's own timer has beaten so many times.
fn row_while_falling(deal: u32, keys: Str, name: Str, beats: Size) -> Int? {
  var game = Game(deal)
  game.send(keys)
  game.draw()
  for _ in 0..beats {
    game.session.advance(45ms)
    game.draw()
  }

  expect (game.app.fall is none) == (beats >= 14)
  game.screen().lines().first_items(17).find_where(line => line.contains(name))
}

test "a dropped room falls out of sight" {
  rows = [0, 4, 6, 14].map(beats => row_while_falling(1, "d", "Ballroom", beats))
  expect rows == [some(10), some(12), some(14), none]
}

test "the stopped rooms are seen to fall" {
  // They drift outwards, which takes a first letter off the screen's edge.
  for name in ["oinery", "ibrary", "tudy"] {
    rows = [0, 4, 14].map(beats => row_while_falling(2, "hjjdx", name, beats))
    expect rows[0] is some(row) and rows[1..] == [some(row + 2), none]
  }
}
