// Short ways for tests to describe stones.
import random
import ./lot { Members }
import ./measures { Length, Weight }
import ./parcel { Parcel }
import ./stone { Color, Cut, Dimensions, Kind, Stone }
import ./yields { Band, Norms }

pub fn gem(weight: Weight, color: Color = :blue, kind: Kind = :corundum) -> Stone {
  Stone { kind, color, weight, size: none }
}

pub fn sized(weight: Weight, a: Length, b: Length, c: Length) -> Stone {
  Stone { ..gem(weight), size: Dimensions(a, b, c) }
}

// The stones are numbered from 1 in the order given, and the polished ones are faceted.
pub fn parcel_of(rough: [Stone], polished: [Stone]) -> Parcel {
  var parcel = Parcel()
  for piece in rough { parcel.add_rough(piece) }
  for stone in polished { parcel.add_polished(stone, :oval) }
  parcel
}

// Unmeasured blue sapphires of these weights.
pub fn sapphires(rough: [Weight], polished: [Weight]) -> Parcel {
  parcel_of(rough.map(weight => gem(weight)), polished.map(weight => gem(weight)))
}

pub fn everything(parcel: Parcel) -> Members {
  Members { pieces: parcel.rough.keys(), stones: parcel.polished.keys() }
}

// The same parcel, with all of it in L1.
pub fn as_lot(parcel: Parcel) -> Parcel {
  var made = copy parcel
  made.make_lot(everything(parcel)) catch refusal { panic("{refusal.reason()}") }
  made
}

// Corrects a piece to say that this much of it was handed back.
pub fn hand_back(edit parcel: Parcel, piece: Int, weight: Int) {
  parcel.correct_rough(piece, Stone { ..parcel.rough[piece], handed_back: Weight.of(weight) })
}

// A small parcel, partway through pairing. Each thing has only a few values, some of them a
// hundredth apart, so that stones often compete, tie and land on a limit.
pub fn drawn_parcel(seed: Int) -> Parcel {
  var rng = random.new(seed), parcel = Parcel()
  for _ in 0..1 + rng.below(4) { parcel.add_rough(drawn_piece(edit rng)) }

  for _ in 0..1 + rng.below(5) {
    stone = drawn_gem(edit rng)
    parcel.add_polished(stone, one_of<Cut>(edit rng, [:oval, :step, :cabochon]))
  }

  if rng.below(2) == 0 {
    parcel.norms = Norms { faceted: drawn_band(edit rng), cabochon: drawn_band(edit rng) }
  }

  for _ in 0..rng.below(6) {
    number = one_of(edit rng, parcel.polished.keys())
    piece = one_of(edit rng, parcel.rough.keys())
    if rng.below(4) == 0 {
      parcel.turn_down(number, piece) catch _ { panic("there are no lots") }
    } else {
      _ = parcel.confirm(number, piece) catch _ {}
    }
  }

  // After a removal, a stone's number no longer gives its place in the list.
  if rng.below(4) == 0 and parcel.rough.size > 1 { parcel.remove_rough(1) }
  if rng.below(4) == 0 and parcel.polished.size > 1 { parcel.remove_polished(1) }
  parcel
}

// A drawn parcel with a lot in it, if one of a few tries is possible.
pub fn drawn_with_lot(seed: Int) -> Parcel {
  var rng = random.new(seed +% 1), parcel = drawn_parcel(seed)
  for _ in 0..6 {
    pieces = parcel.rough.keys().filter(_ => rng.below(3) > 0)
    stones = parcel.polished.keys().filter(_ => rng.below(2) > 0)
    _ = parcel.make_lot(Members { pieces, stones }) catch _ {}
  }

  parcel
}

// The same parcel, with rough handed back from most of the pieces whose pairs and lots allow it.
pub fn with_some_handed_back(parcel: Parcel, seed: Int) -> Parcel {
  var rng = random.new(seed +% 2), after = copy parcel
  for piece, rough in parcel.rough {
    _ = hand_back(edit after, piece, drawn_handed_back(edit rng, rough)) catch _ {}
  }

  after
}

pub fn drawn_handed_back(edit rng: random.Rng, piece: Stone) -> Int {
  one_of<Int>(edit rng, [0, 1, 50, 100, piece.weight / 2, piece.weight - 100, piece.weight])
}

// What's left once every lot's pieces and stones are removed.
pub fn outside_lots(parcel: Parcel) -> Parcel {
  var rest = copy parcel
  for _, lot in parcel.lots {
    for piece in lot.pieces { rest.remove_rough(piece) }
    for number in lot.stones() { rest.remove_polished(number) }
  }

  rest
}

pub fn drawn_piece(edit rng: random.Rng) -> Stone {
  drawn_stone(edit rng, [200, 300, 310, 500, 1000], [600, 600, 600, 750, 1200])
}

pub fn drawn_gem(edit rng: random.Rng) -> Stone {
  drawn_stone(edit rng, [40, 100, 101, 150, 200, 250], [400, 400, 500, 600, 650, 651])
}

fn drawn_stone(edit rng: random.Rng, weights: [Weight], sides: [Length]) -> Stone {
  size = Dimensions(one_of(edit rng, sides), one_of(edit rng, sides), one_of(edit rng, sides))
  Stone {
    kind: one_of<Kind>(edit rng, [:corundum, :corundum, :corundum, :spinel, :unknown]),
    color: one_of<Color>(edit rng, [:blue, :blue, :blue, :blue, :purple, :red]),
    weight: one_of(edit rng, weights),
    size: if rng.below(4) == 0 { none } else { size },
  }
}

fn drawn_band(edit rng: random.Rng) -> Band {
  (low, high) = one_of(edit rng, [(1, 2), (10, 20), (20, 50), (45, 80), (98, 99), (1, 99)])
  Band { low, high }
}

pub fn one_of<T: Copy>(edit rng: random.Rng, choices: [T]) -> T { choices[rng.below(choices.size)] }
