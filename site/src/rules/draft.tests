import ./samples { sized }

test "a size is all there or all blank" {
  expect Draft { weight: "2" }.stone().size is none
  expect Draft { weight: "2", length: "8", width: "6" }.stone() fails Mistake.part_size
  expect Draft { weight: "2", length: "8", width: "6", depth: "0" }.stone() fails Mistake.size
  expect Draft { weight: "2", length: "4", width: "8,5", depth: "6" }.stone().size
    == Dimensions(850, 600, 400)
}

test "opening a stone and saving it changes nothing" (stone: Stone) {
  expect draft_of(stone, :oval).stone() == Stone { ..stone, note: unicode.trim(stone.note) }
}

test "a centimeter cube of sapphire weighs about twenty carats" {
  hints = [252, 253, 2026, 2027].map(weight => weight_hint(sized(weight, 1000, 1000, 1000)))
  expect hints.map(hint => hint is not none) == [true, false, false, true]
}
