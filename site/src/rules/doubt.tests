import ./samples { gem, sized }

fn doubt(piece: Stone, stones: [Stone]) -> Int {
  doubt_of(Norms {}, piece, stones.map(stone => Polished { stone, cut: :oval }))
}

test "doubt is nil across the usual range, and grows on each side of it" {
  doubts = [50, 200, 250, 400, 500, 600, 1000].map(weight => doubt(gem(1000), [gem(weight)]))
  expect doubts == [24, 6, 0, 0, 0, 12, 60]
}

test "a cabochon keeps more of its rough" {
  expect doubt_of(Norms {}, gem(1000), [Polished { stone: gem(600), cut: :cabochon }]) == 0
}

test "a change of color, a snug fit and a saw cut each count" {
  expect doubt(gem(1000, color: :milky), [gem(400)]) == 7
  expect doubt(sized(1000, 1200, 900, 600), [sized(400, 1220, 800, 500)]) == 7
  half = sized(200, 700, 600, 400)
  expect doubt(sized(1000, 1500, 700, 500), [half, half]) == 8
  expect doubt(sized(1000, 1000, 700, 500), [half, half]) == 20
}

expect color_match(:blue, :milky) == :near and color_match(:blue, :red) == :far

test "these colors are near each other, whichever was the rough's" {
  near = Color.all.map(color => {
    others = Color.all.filter(other => color_match(color, other) == :near)
    "{color.name}: {others.map(other => Text(other.name)).join(" ")}"
  })

  expect near == [
    "blue: purple green gray colorless milky",
    "purple: blue pink red",
    "pink: purple red orange milky",
    "red: purple pink orange brown",
    "orange: pink red yellow brown milky",
    "yellow: orange green brown colorless milky",
    "green: blue yellow brown",
    "brown: red orange yellow green",
    "gray: blue colorless milky",
    "colorless: blue yellow gray milky",
    "milky: blue pink orange yellow gray colorless",
  ]
}
