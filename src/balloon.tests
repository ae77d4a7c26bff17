import ./game { Game }

test "the load, the lean and the comfort are shown, with what the drop would make of them" {
  words = Game(1, "h").words()
  expect words.contains("Load 166t → 160t") and words.contains("max 148t, 18t over")
  expect words.contains("Lean ◄9 → 3►") and words.contains("calm: ◄20 to 20►")
  expect words.contains("Comfort 128♥ → 120♥")
  expect Game(1, "hhh").words().contains("Lean ◄9 → 75►!")
}

test "lift raises the limit, and a drop that would cost it says so" {
  expect Game(1, "khuh").screen().contains("max 156t, 10t over")
  expect Game(1, "khu").screen().contains("max 156→148t, 10t over")
  expect Game(1, "khuhh").words().contains("Its help is lost: Boiler.")
  expect Game(1, "khuhhd").screen().contains("max 148t")
}

test "a drop that loses lift doesn't look light enough by that lift" {
  // This stokes the Boiler, drops the Parlour and goes back to the Boiler.
  keys = "khujjdkk"
  expect Game(1, "{keys}d").screen().contains("max 148t, 7t over")
  expect Game(1, keys).screen().contains("Load 162t → 155t")
  expect Game(1, keys).screen().contains("max 156→148t, 6t over")
}

test "a drop that loses the Ballast's help isn't marked as safe by that help" {
  screen = Game(1, "hhhkkkdlljjdllllllku").screen()
  expect screen.contains("calm: ◄35 to 35►") and screen.contains("Lean 21► → ◄27!")
  expect screen.contains("█○·────────────┼──────●─────··█")
}
