import ./parcel { Parcel, Refusal }
import ./samples { as_lot, everything, gem, parcel_of, sapphires }

fn members(pieces: List<Int>, stones: List<Int>) -> Members { Members { pieces, stones } }

test "a lot needs room for its stones in its pieces one by one, and not just in all" {
  var parcel = sapphires([500, 100], [300, 201])
  expect parcel.make_lot(everything(parcel)) fails LotRefusal.no_way
  parcel.correct_polished(2, gem(200), :oval)
  expect parcel.make_lot(members([1, 2], [1, 2])) == 1

  before = copy parcel
  expect parcel.correct_rough(1, gem(499)) fails LotRefusal.no_way
  expect parcel.correct_polished(2, gem(301), :oval) fails LotRefusal.too_heavy
  expect parcel.correct_polished(2, gem(200, kind: :topaz), :oval) fails LotRefusal.no_piece_for(2)
  expect parcel.set_aside(2, 1) fails LotRefusal.no_piece_for(2)
  expect parcel == before
}

test "a pair can be confirmed inside a lot if the rest still fits, and outlasts it" {
  var parcel = as_lot(sapphires([600, 400], [300, 300, 200, 200]))
  expect parcel.confirm(1, 2) fails LotRefusal.no_way
  parcel.confirm(1, 1)
  parcel.set_aside(3, 1)
  parcel.break_up(1)
  expect parcel.polished.values().map(it => it.origin) == [some(1), none, none, none]
  expect parcel.polished[3].not_from == [1] and parcel.lots.is_empty()
}

test "one piece of a lot can't give two minerals, or a stone that it was turned down for" {
  (unsure, stones) = (gem(500, kind: :unknown), [gem(180), gem(180, kind: :spinel)])
  var parcel = parcel_of([unsure, gem(500, kind: :garnet)], stones)
  expect parcel.make_lot(members([1, 2], [1, 2])) fails LotRefusal.no_way
  parcel.correct_rough(2, gem(500, kind: :spinel))
  parcel.set_aside(1, 1)
  expect parcel.make_lot(members([1, 2], [1, 2])) fails LotRefusal.no_piece_for(1)
  parcel.reconsider(1, 1)
  expect parcel.make_lot(members([1, 2], [1, 2])) == 1
}

test "a lot has two pieces and a stone, all on the lists, and whole pairs" {
  var parcel = sapphires([500, 500, 500], [180, 180])
  parcel.confirm(1, 1)
  expect parcel.make_lot(members([2, 2], [2])) fails LotRefusal.too_few
  expect parcel.make_lot(members([2, 3], [])) fails LotRefusal.too_few
  expect parcel.make_lot(members([2, 3, 4], [2])) fails LotRefusal.not_listed
  expect parcel.make_lot(members([1, 2], [2])) fails LotRefusal.splits_pair(1, 1)
  expect parcel.make_lot(members([2, 3], [1, 2])) fails LotRefusal.splits_pair(1, 1)
  expect parcel.change_lot(1, members([2, 3], [2])) fails LotRefusal.no_such_lot
  parcel.set_aside(1, 1)
  expect parcel.make_lot(members([1, 2], [1])) fails LotRefusal.turned_down_pair(1, 1)
}

test "nothing is in two lots or paired across one's edge, and a lot's number isn't used again" {
  var parcel = sapphires([500, 500, 500, 500], [180, 180, 180])
  parcel.make_lot(members([1, 2], [1, 2]))
  expect parcel.make_lot(members([2, 3], [3])) fails LotRefusal.taken(1)
  expect parcel.make_lot(members([3, 4], [2])) fails LotRefusal.taken(1)
  expect parcel.confirm(3, 1) fails Refusal.impossible
  expect parcel.confirm(1, 3) fails Refusal.impossible

  parcel.remove_rough(1)
  expect parcel.lots.is_empty() and parcel.polished.all((_, it) => it.origin is none)
  expect parcel.make_lot(members([2, 3], [1, 2])) == 2
  parcel.remove_polished(1)
  expect parcel.lots[2].members() == members([2, 3], [2])
  parcel.remove_polished(2)
  expect parcel.lots.is_empty()
}

test "above twelve stones a refusal may be for not knowing" {
  var parcel = sapphires(List.filled(12, 500), List.filled(13, 300))
  expect parcel.make_lot(everything(parcel)) fails LotRefusal.undecided
}

test "a saved lot that breaks a rule isn't read" {
  var parcel = sapphires([500, 100, 900, 900], [300, 200, 50, 60])
  parcel.confirm(3, 2)
  parcel.make_lot(members([1, 2], [1, 2, 3]))
  parcel.make_lot(members([3, 4], [4]))
  saved = json.encode(parcel)
  expect json.try_decode<Parcel>(saved) == parcel
  for (sound, damaged) in [
    (`"weight":500`, `"weight":499`),
    (`"weight":200},"cut":"oval","not_from":[]`, `"weight":200},"cut":"oval","not_from":[1]`),
    (`"corundum","color":"blue","weight":200`, `"topaz","color":"blue","weight":200`),
    (`"pieces":[3,4]`, `"pieces":[3,4,2]`),
    (`"pieces":[3,4]`, `"pieces":[3,4,9]`),
    (`"pieces":[3,4]`, `"pieces":[4,4]`),
    (`"sharing":[[4,4]]`, `"sharing":[]`),
    (`"sharing":[[4,4]]`, `"sharing":[[4,1]]`),
    (`"sharing":[[4,4]]`, `"sharing":[[9,4]]`),
    (`"sharing":[[4,4]]`, `"sharing":[[4,4],[1,3]]`),
    (`,[3,2]]`, `]`),
    (`"next_lot":3`, `"next_lot":2`),
  ] {
    text = saved.replace(`,"note":""`, "")
    expect text.contains(sound)
    expect (damaged, json.try_decode<Parcel>(text.replace(sound, damaged))) == (damaged, none)
  }
}

test "a parcel that was saved before there were lots opens, and can have one" {
  saved = json.encode(sapphires([500, 500], [180])).replace(`,"lots":[],"next_lot":1`, "")
  expect not saved.contains("lot")
  var parcel = json.decode_strict<Parcel>(saved)
  expect parcel.make_lot(everything(parcel)) == 1
}
