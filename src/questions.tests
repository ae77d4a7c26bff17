// The questions that the next key answers: before leaving a voyage, and before a hasty crossing.
// drop_stopped.tests has what opens the warning of x.
import extra/tui { Key }
import ./game { Game, bare_keep, suit_two_peaks }
import ./story

test "any key but yes only closes a question, and only Ctrl-C does more" (
  key: Key,
  mods: tui.Mods,
) {
  set_time_limit(120s)
  questions: [(u32, Text, Str, Char)] = [
    (1, "u", "n", 'y'),
    (1, "u", "q", 'y'),
    (22, "{suit_two_peaks}chk", "c", 'y'),
    (1, "ldh", "x", 'x'),
  ]

  for (deal, start, opener, yes) in questions {
    if key == :char(yes) and mods is :plain { continue }
    var game = Game(deal, start)
    before = game.screen()
    game.press(opener)
    expect game.screen().contains("any other key")
    game.press_key(key, mods)
    expect game.screen() == before
    expect game.session.has_quit() == (key is :char('c') and mods is :ctrl)
  }
}

test "Ctrl-X sails on, like any other key" {
  expect Game(1, "dq\x18").screen() == Game(1, "d").screen()
}

test "n deals again, but asks first if that would abandon a voyage" {
  expect not Game(1, "n\t").screen().contains("deal 1\n")
  expect Game(1, "dn").screen().contains("abandon this voyage")
  expect Game(1, "dnd").screen() == Game(1, "d").screen()
  expect Game(1, "dny").screen().contains("Load 166t")
  expect Game(1, "{bare_keep}cccccccn").screen().contains("Load 166t")
}

test "a refusal stays above the question about leaving, and after it" {
  expect Game(1, "ddq").words().contains("There's no room there. y yes, abandon this voyage")
  expect Game(1, "ddqw").words().contains("There's no room there. d drop")
}

fn last_logged(keys: Str, deal: u32) -> Text? {
  copy story.log_lines(Game(deal, keys).app.voyage).last()
}

fn asks_to_cross(keys: Str, deal: u32) -> Bool {
  Game(deal, keys).screen().lines()[23].trim() == "y yes, cross with no move  any other key stay"
}

test "a doubled c crosses only one peak, and y then crosses the next" {
  expect last_logged("{suit_two_peaks}cc", 22) == "Over Molehill: 129t and 127♥ aboard."
  expect asks_to_cross("{suit_two_peaks}cc", 22) and not asks_to_cross("{suit_two_peaks}ccc", 22)
  expect Game(22, "{suit_two_peaks}ccc").words().contains("1 shift, 2 uses left")
  expect last_logged("{suit_two_peaks}ccccy", 22) == "Over Old Nob: 129t and 127♥ aboard."
}

test "c asks nothing after a move, unless that was undone" {
  expect last_logged("{suit_two_peaks}c hku c", 22) == "Over Old Nob: 129t and 131♥ aboard."
  expect asks_to_cross("{suit_two_peaks}c hku z c", 22)
}

test "c asks nothing if it's refused, or for the bare keep" {
  expect Game(1, "dcc").screen().contains("The castle is too heavy to clear this peak.")
  expect not asks_to_cross("dcc", 1)
  expect Game(1, "{bare_keep}ccccccc").screen().contains("You arrive with 2 comfort.")
}

test "a refusal gives way to the log when c asks" {
  refusal = "There's nothing to undo since the last peak."
  expect Game(22, "{suit_two_peaks}cz").words().contains(refusal)
  asked = Game(22, "{suit_two_peaks}czc").words()
  expect asked.contains("Log: Over Molehill: 129t and 127♥ aboard. y yes, cross with no move")
  expect not asked.contains(refusal)
}
