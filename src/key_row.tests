import ./game { Game }

test "the row of keys turns c green once the castle can cross" {
  (keys, label, style) = each(("", " cross ", palette.faint), ("d", " cross now! ", palette.good))
  expect Game(1, keys).frame.runs()[23].first_where(run => run.text.starts_with(label))?.style
    == style
}
