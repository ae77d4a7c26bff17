import ./board { Spot }

test "one drop can make rooms fall, stop and dim" {
  castle = Castle.from_plan([
    "lookout .     .       .",
    "cistern .     .       .",
    "stairs  baths bedroom hearth",
    ".       .     keep    .",
  ])

  change = Change.between(castle, castle.without(:stairs))
  expect change.gone == [:cistern, :lookout, :stairs]
  expect change.stopped == [:baths] and change.dimmed == [:bedroom]
  expect change.restarted.is_empty() and change.brightened.is_empty()
  expect change.weight_lost == 8 + 2 + 1 and change.comfort_lost == 1 + 12 + 2
}

test "a shift can start a room again, which cheers up its neighbor" {
  castle = Castle.from_plan(["mill . . . .", "stairs cellar keep study library"])
  expect not castle.works(:study) and not castle.works(:library)

  near = castle.shifted(:mill, Spot { column: 3, row: 3 })
  expect Change.between(castle, near).restarted == [:study]

  change = Change.between(near, near.shifted(:mill, Spot { column: 4, row: 3 }))
  expect change.restarted == [:library] and change.brightened == [:study]
  expect change.weight_lost == 0 and change.comfort_lost == -(10 + 2)
}
