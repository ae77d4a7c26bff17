import extra/term_ui as ui
import ./view

// Drops the rooms one at a time, which takes more steps than the navigator would.
fn long_course(start: Voyage) -> Course {
  var voyage = copy start, moves = List<Move>()
  while voyage.castle.tiles.size > 1 {
    for room in Room.all {
      next = voyage.after(:drop(room)) catch _ { continue }
      if next.castle.tiles.size < voyage.castle.tiles.size - 1 { continue }
      moves.push(:drop(room))
      voyage = next
    }
  }

  Course.of(start, moves + [:cross]) else panic("the bare keep can cross")
}

fn screen_after(edit app: App, keys: Str) -> Text {
  var session = ui.Session.new((80, 24))
  session.send_keys(keys, uses_alt: false)
  session.render((edit provider) => with ui.View = edit provider { view.show(edit app) }).text()
}

fn long_page_after(keys: Str) -> Text {
  var app = App.new(1)
  app.course = long_course(app.voyage)
  screen_after(edit app, keys)
}

test "a long course opens at its first step, and scrolls above its figures" {
  top = long_page_after("a")
  expect top.contains(" 1.  Throw") and not top.contains("Over Molehill")
  bottom = long_page_after("a" + each("j", "\x1b[B").repeat(40))
  expect bottom.contains("30. Over Molehill") and not bottom.contains(" 1.  Throw")
  expect top.contains("At the crossing") and bottom.contains("At the crossing")
  expect long_page_after(each("ajjjkkk", "ajjj\x1ba", "\t\ta")) == top
}

test "the question about crossing keeps the following, unless it's answered with y" {
  var app = App.new(22)
  _ = screen_after(edit app, "hhkkd lljju ksllljjjs hhhu d hhkd jd lllkd c")
  app.course = Course.of(app.voyage, [:use(:ballroom), :cross])
  following = screen_after(edit app, "a\r")
  expect following.contains("step 1 of 2: press u.")

  asked = screen_after(edit app, "c")
  expect asked.contains("cross with no move") and asked.contains("step 1 of 2: use the Ballroom.")
  expect screen_after(edit app, each("c", "d", "u", "z", "\x1b")) == following
  expect not screen_after(edit app, "cy").contains("Navigator") and app.voyage.crossed == 2
}
