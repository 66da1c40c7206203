import ./samples { gem, sized }

test "one hundredth of a carat too much rules a piece out" {
  expect obstacle(gem(300), gem(300)) is none
  expect obstacle(gem(300), gem(301)) == :too_heavy
}

test "another mineral is ruled out, unless he isn't sure of one of them" {
  expect obstacle(gem(300), gem(100, kind: :spinel)) == :other_kind
  expect obstacle(gem(300, kind: :unknown), gem(100, kind: :spinel)) is none
  expect obstacle(gem(300), gem(100, kind: :unknown)) is none
}

test "color alone rules nothing out" {
  expect obstacle(gem(300, color: :red), gem(100, color: :green)) is none
}

test "a stone has to fit each way, whatever order it was measured in" {
  rough = sized(900, 1200, 800, 500)
  expect obstacle(rough, sized(100, 550, 1250, 850)) is none
  expect obstacle(rough, sized(100, 1251, 400, 300)) == :too_large
  expect obstacle(rough, sized(100, 900, 851, 300)) == :too_large
  expect obstacle(rough, sized(100, 600, 600, 551)) == :too_large
  expect obstacle(gem(900), sized(100, 5000, 600, 551)) is none
}

test "two stones can lie end to end, or one above the other" {
  small = Dimensions(700, 600, 400)
  expect fit_side_by_side(Dimensions(1500, 650, 450), small, small)
  expect fit_side_by_side(Dimensions(800, 700, 600), small, small)
  expect not fit_side_by_side(Dimensions(1000, 650, 450), small, small)
}
