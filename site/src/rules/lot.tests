import random
import ./measures { Length, Weight }
import ./model { could_be_lot }
import ./parcel { Parcel, Refusal }
import ./samples {
  as_lot, drawn_gem, drawn_handed_back, drawn_piece, everything, gem, hand_back, one_of, parcel_of,
  sapphires, sized,
}

fn members(pieces: List<Int>, stones: List<Int>) -> Members { Members { pieces, stones } }

test "a lot needs room for its stones in its pieces one by one, and not just in all" {
  var parcel = sapphires([500, 100], [300, 201])
  expect parcel.make_lot(everything(parcel)) fails LotRefusal.no_way
  parcel.correct_polished(2, gem(200), :oval)
  expect parcel.make_lot(members([1, 2], [1, 2])) == 1

  before = copy parcel
  expect parcel.correct_rough(1, gem(499)) fails LotRefusal.no_way
  expect parcel.correct_polished(2, gem(301), :oval) fails LotRefusal.too_heavy
  expect parcel.correct_polished(2, gem(200, kind: :topaz), :oval) fails LotRefusal.no_piece_for(2)
  expect parcel.turn_down(2, 1) fails LotRefusal.no_piece_for(2)
  expect parcel == before
}

test "a pair can be confirmed inside a lot if the rest still fits, and outlasts it" {
  var parcel = as_lot(sapphires([600, 400], [300, 300, 200, 200]))
  expect parcel.confirm(1, 2) fails LotRefusal.no_way
  parcel.confirm(1, 1)
  parcel.turn_down(3, 1)
  parcel.break_up(1)
  expect parcel.polished.values().map(it => it.origin) == [some(1), none, none, none]
  expect parcel.polished[3].not_from == [1] and parcel.lots.is_empty()
}

test "one piece of a lot can't give two minerals, or a stone that it was turned down for" {
  (unsure, stones) = (gem(500, kind: :unknown), [gem(180), gem(180, kind: :spinel)])
  var parcel = parcel_of([unsure, gem(500, kind: :garnet)], stones)
  expect parcel.make_lot(members([1, 2], [1, 2])) fails LotRefusal.no_way
  parcel.correct_rough(2, gem(500, kind: :spinel))
  parcel.turn_down(1, 1)
  expect parcel.make_lot(members([1, 2], [1, 2])) fails LotRefusal.no_piece_for(1)
  parcel.reconsider(1, 1)
  expect parcel.make_lot(members([1, 2], [1, 2])) == 1
}

test "a lot has two pieces and a stone, all on the lists, and whole pairs" {
  var parcel = sapphires([500, 500, 500], [180, 180])
  parcel.confirm(1, 1)
  expect parcel.make_lot(members([2, 2], [2])) fails LotRefusal.too_few
  expect parcel.make_lot(members([2, 3], [])) fails LotRefusal.too_few
  expect parcel.make_lot(members([2, 3, 4], [2])) fails LotRefusal.not_listed
  expect parcel.make_lot(members([1, 2], [2])) fails LotRefusal.splits_pair(1, 1)
  expect parcel.make_lot(members([2, 3], [1, 2])) fails LotRefusal.splits_pair(1, 1)
  expect parcel.change_lot(1, members([2, 3], [2])) fails LotRefusal.no_such_lot
  parcel.turn_down(1, 1)
  expect parcel.make_lot(members([1, 2], [1])) fails LotRefusal.turned_down_pair(1, 1)
}

test "nothing is in two lots or paired across one's edge, and a lot's number isn't used again" {
  var parcel = sapphires([500, 500, 500, 500], [180, 180, 180])
  parcel.make_lot(members([1, 2], [1, 2]))
  expect parcel.make_lot(members([2, 3], [3])) fails LotRefusal.taken(1)
  expect parcel.make_lot(members([3, 4], [2])) fails LotRefusal.taken(1)
  expect parcel.confirm(3, 1) fails Refusal.impossible
  expect parcel.confirm(1, 3) fails Refusal.impossible

  parcel.remove_rough(1)
  expect parcel.lots.is_empty() and parcel.polished.all((_, it) => it.origin is none)
  expect parcel.make_lot(members([2, 3], [1, 2])) == 2
  parcel.remove_polished(1)
  expect parcel.lots[2].members() == members([2, 3], [2])
  parcel.remove_polished(2)
  expect parcel.lots.is_empty()
}

test "a lot's stones move to make way for rough that's handed back, while there's room for them" {
  var parcel = as_lot(sapphires([500, 500], [180, 180]))
  (first, second) = each((1, 2), (2, 1))
  hand_back(edit parcel, first, 400)
  hand_back(edit parcel, second, 140)
  before = copy parcel
  expect hand_back(edit parcel, second, 141) fails LotRefusal.no_way
  expect parcel == before and parcel.lots[1].members() == everything(parcel)
}

test "above twelve stones a refusal may be for not knowing" {
  var parcel = sapphires(List.filled(12, 500), List.filled(13, 300))
  expect parcel.make_lot(everything(parcel)) fails LotRefusal.undecided
}

test "a saved lot that breaks a rule isn't read" {
  var parcel = sapphires([500, 100, 900, 900], [300, 200, 50, 60])
  parcel.confirm(3, 2)
  parcel.make_lot(members([1, 2], [1, 2, 3]))
  parcel.make_lot(members([3, 4], [4]))
  saved = json.encode(parcel)
  expect json.try_decode<Parcel>(saved) == parcel
  for (sound, damaged) in [
    (`"weight":500`, `"weight":499`),
    (`"weight":200},"cut":"oval","not_from":[]`, `"weight":200},"cut":"oval","not_from":[1]`),
    (`"corundum","color":"blue","weight":200`, `"topaz","color":"blue","weight":200`),
    (`"pieces":[3,4]`, `"pieces":[3,4,2]`),
    (`"pieces":[3,4]`, `"pieces":[3,4,9]`),
    (`"pieces":[3,4]`, `"pieces":[4,4]`),
    (`"sharing":[[4,4]]`, `"sharing":[]`),
    (`"sharing":[[4,4]]`, `"sharing":[[4,1]]`),
    (`"sharing":[[4,4]]`, `"sharing":[[9,4]]`),
    (`"sharing":[[4,4]]`, `"sharing":[[4,4],[1,3]]`),
    (`,[3,2]]`, `]`),
    (`"next_lot":3`, `"next_lot":2`),
  ] {
    text = saved.replace(`,"note":""`, "")
    expect text.contains(sound)
    expect (damaged, json.try_decode<Parcel>(text.replace(sound, damaged))) == (damaged, none)
  }
}

test "a parcel that was saved before there were lots opens, and can have one" {
  saved = json.encode(sapphires([500, 500], [180])).replace(`,"lots":[],"next_lot":1`, "")
  expect not saved.contains("lot")
  var parcel = json.decode_strict<Parcel>(saved)
  expect parcel.make_lot(everything(parcel)) == 1
}

type Step =
  | confirm(Int, Int)
  | unpair(Int)
  | turn_down(Int, Int)
  | reconsider(Int, Int)
  | correct_rough(Int, Stone)
  | hand_back(Int, Int)
  | correct_polished(Int, Stone)
  | remove_rough(Int)
  | remove_polished(Int)
  | make_lot(Members)
  | change_lot(Int, Members)
  | break_up(Int)

fn drawn_step(edit rng: random.Rng, parcel: Parcel) -> Step {
  (number, piece) = (1 + rng.below(6), 1 + rng.below(5))
  lot = one_of(edit rng, parcel.lots.keys() + [parcel.next_lot])
  ticked = members(
    parcel.rough.keys().filter(_ => rng.below(2) == 0),
    parcel.polished.keys().filter(_ => rng.below(2) == 0),
  )
  match rng.below(66) {
    0 => :remove_rough(piece)
    1 => :remove_polished(number)
    2 => :break_up(lot)
    3..=9 => :confirm(number, piece)
    10..=15 => :unpair(number)
    16..=20 => :turn_down(number, piece)
    21..=27 => :reconsider(number, piece)
    28..=33 => :correct_rough(piece, drawn_piece(edit rng))
    34..=39 => :correct_polished(number, drawn_gem(edit rng))
    40..=49 => :make_lot(ticked)
    50..=59 => :change_lot(lot, ticked)
    else => :hand_back(piece, drawn_handed_back(edit rng, parcel.rough.get(piece) else gem(200)))
  }
}

// Returns false if the step is refused.
fn take_step(edit parcel: Parcel, step: Step) -> Bool {
  {
    match step {
      :confirm(number, piece) => parcel.confirm(number, piece)
      :unpair(number) => parcel.unpair(number)
      :turn_down(number, piece) => parcel.turn_down(number, piece)
      :reconsider(number, piece) => parcel.reconsider(number, piece)
      :correct_rough(piece, stone) => parcel.correct_rough(piece, stone)
      :hand_back(piece, weight) => if parcel.rough.has(piece) {
        hand_back(edit parcel, piece, weight)
      }
      :correct_polished(number, stone) => parcel.correct_polished(number, stone, :oval)
      :remove_rough(piece) => parcel.remove_rough(piece)
      :remove_polished(number) => parcel.remove_polished(number)
      :make_lot(ticked) => parcel.make_lot(ticked)
      :change_lot(lot, ticked) => parcel.change_lot(lot, ticked)
      :break_up(lot) => parcel.break_up(lot)
    }
  } catch _ {
    return false
  }

  true
}

// A parcel that knows nothing of lots, with the lots listed beside it.
data Plain { parcel: Parcel, lots: Map<Int, Members> = Map(), made: Int = 0 }

// Takes the step as if there were no lots, and then sees whether they're all still possible.
fn after_step(plain: Plain, step: Step) -> Plain? {
  var next = copy plain
  match step {
    :make_lot(ticked) => {
      next.made += 1
      next.lots[next.made] = ticked
    }
    :change_lot(lot, ticked) => if next.lots.has(lot) {
      next.lots[lot] = ticked
    } else {
      return none
    }
    :break_up(lot) => next.lots.retain((other, _) => other != lot)
    else => if not take_step(edit next.parcel, step) { return none }
  }

  if step is :remove_rough(piece) { next.lots.retain((_, it) => not it.pieces.has(piece)) }
  if step is :remove_polished(number) {
    for _, edit it in next.lots { it.stones.retain(other => other != number) }
    next.lots.retain((_, it) => not it.stones.is_empty())
  }

  all = next.lots.values()
  (pieces, stones) = (all.flat_map(it => it.pieces), all.flat_map(it => it.stones))
  is_apart = Set.of(pieces).size == pieces.size and Set.of(stones).size == stones.size
  if is_apart and all.all(it => could_be_lot(next.parcel, it.pieces, it.stones)) {
    next
  } else {
    none
  }
}

test "a change is refused exactly when trying every way leaves some lot with none" {
  set_time_limit(120s)
  var refused_for_lots = 0, with_two_lots = 0, refused_handed_back = 0
  for seed in 0..400 {
    var rng = random.new(seed)
    rough = List.filled_by(5, _ => drawn_piece(edit rng))
    var parcel = parcel_of(rough, List.filled_by(6, _ => drawn_gem(edit rng)))
    var plain = Plain { parcel }
    for _ in 0..60 {
      step = drawn_step(edit rng, parcel)
      expected = after_step(plain, step)
      expect take_step(edit parcel, step) == (expected is not none)

      if expected is none and after_step(Plain { parcel: plain.parcel }, step) is not none {
        refused_for_lots += 1
        if step is :hand_back(_, _) { refused_handed_back += 1 }
      }

      if expected is some(next) { plain = next }
      if parcel.lots.size == 2 { with_two_lots += 1 }
      expect parcel.rough == plain.parcel.rough and parcel.polished == plain.parcel.polished
      expect Map.of(parcel.lots.keys(), it => (it, parcel.lots[it].members())) == plain.lots
    }

    expect json.try_decode<Parcel>(json.encode(parcel)) == parcel
  }

  expect refused_for_lots > 1000 and with_two_lots > 100 and refused_handed_back > 20
}

// Each piece really gave a stone or two, with a yield of 25 to 65% and a size to match. The list
// has each stone's true origin.
fn really_cut(seed: Int, count: Int) -> (Parcel, List<Int>) {
  var rng = random.new(seed), parcel = Parcel(), origins = List<Int>()
  for _ in 0..count {
    (a, b, c) = (700 + rng.below(700), 600 + rng.below(400), 400 + rng.below(400))
    piece = sized(Weight(a * b * c / 1_000_000), Length(a), Length(b), Length(c))
    number = parcel.add_rough(piece)
    halves = if rng.below(8) == 0 { 2 } else { 1 }
    for _ in 0..halves {
      weight = piece.weight * (25 + rng.below(41)) / 100 / halves
      sides = [a / halves, b, c].map(side => Length(side * (70 + rng.below(26)) / 100))
      parcel.add_polished(sized(Weight(weight), sides[0], sides[1], sides[2]), :oval)
      origins.push(number)
    }
  }

  (parcel, origins)
}

test "a large lot of ordinary yields is made, and the pairs that were really cut can be confirmed" {
  set_time_limit(120s)
  count = each(14, 40, 100)
  var unmade = 0, unconfirmed = 0
  for seed in 0..40 {
    (loose, origins) = really_cut(seed, count)
    var parcel = copy loose
    _ = parcel.make_lot(everything(parcel)) catch _ {
      unmade += 1
      continue
    }

    for index, piece in origins[..14] {
      _ = parcel.confirm(index + 1, piece) catch _ { unconfirmed += 1 }
    }
  }

  expect (unmade, unconfirmed) == (0, 0)
}

test "a large lot stays when up to a third of each piece turns out to have been handed back" {
  set_time_limit(120s)
  count = each(14, 40, 100)
  for seed in 0..10 {
    var parcel = as_lot(really_cut(seed, count).0)
    for piece in 1..=14 {
      expect hand_back(edit parcel, piece, parcel.rough[piece].weight / (3 + piece % 3)) succeeds
    }
  }
}
