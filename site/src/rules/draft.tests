import ./samples { sized }

test "a size is all there or all blank" {
  expect Draft { weight: "2" }.stone().size is none
  expect Draft { weight: "2", length: "8", width: "6" }.stone() fails Mistake.part_size
  expect Draft { weight: "2", length: "8", width: "6", depth: "0" }.stone() fails Mistake.size
  expect Draft { weight: "2", length: "4", width: "8,5", depth: "6" }.stone().size
    == Dimensions(850, 600, 400)
}

test "opening a stone and saving it changes nothing" (stone: Stone) {
  expect draft_of(stone, :oval).stone() == Stone { ..stone, note: unicode.trim(stone.note) }
}

test "a centimeter cube of sapphire weighs about twenty carats" {
  hints = [252, 253, 2026, 2027].map(weight => weight_hint(sized(weight, 1000, 1000, 1000)))
  expect hints.map(hint => hint is not none) == [true, false, false, true]
}

fn handed_back(typed: Str) -> Weight? {
  Draft { weight: "3.15", handed_back: typed }.stone().handed_back
}

test "what was handed back is typed like any weight, up to the piece's own" {
  expect handed_back(each("", " ", "0", "0,00")) is none
  expect handed_back("0.01") == 1 and handed_back(" 1,5 ") == 150 and handed_back("3.15") == 315
}

test "more than that is refused, and so is what isn't a weight" {
  for typed in ["3.16", "100000"] { expect handed_back(typed) fails Mistake.too_much_handed_back }
  for typed in ["-1", "1.005", "some", ".", "99999999999999999999"] {
    expect handed_back(typed) fails Mistake.handed_back
  }
}
