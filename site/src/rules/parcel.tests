import ./samples { gem, hand_back, parcel_of }

test "stones may add up to their piece, but not to a hundredth more" {
  var parcel = parcel_of([gem(30)], [gem(10), gem(21), gem(20)])
  parcel.confirm(1, 1)
  expect parcel.confirm(2, 1) fails Refusal.no_room
  parcel.confirm(3, 1)
  expect parcel.confirmed_weight(1) == 30 and parcel.stones_from(1) == [1, 3]
}

test "a stone has to be unpaired before it takes another origin" {
  var parcel = parcel_of([gem(300), gem(300)], [gem(100)])
  parcel.confirm(1, 1)
  expect parcel.confirm(1, 2) fails Refusal.already_paired
  parcel.unpair(1)
  parcel.confirm(1, 2)
  expect (parcel.confirmed_weight(1), parcel.confirmed_weight(2)) == (0, 100)
}

test "a correction is kept only if the confirmed pairs still hold" {
  var parcel = parcel_of([gem(300)], [gem(100), gem(150)])
  parcel.confirm(1, 1)
  parcel.confirm(2, 1)
  expect parcel.correct_rough(1, gem(249)) fails Refusal.breaks_pair
  expect parcel.correct_rough(1, gem(300, kind: :topaz)) fails Refusal.breaks_pair
  expect parcel.correct_polished(1, gem(151), :oval) fails Refusal.breaks_pair
  parcel.correct_polished(1, gem(150), :pear)
  parcel.correct_rough(1, gem(300, color: :milky))
  expect parcel.confirmed_weight(1) == 300
}

test "a piece of no known kind gives only one mineral, by confirming or by correcting" {
  stones = [gem(200), gem(200, kind: :spinel), gem(100, kind: :unknown)]
  var parcel = parcel_of([gem(1000, kind: :unknown)], stones)
  parcel.confirm(1, 1)
  expect parcel.confirm(2, 1) fails Refusal.impossible
  parcel.correct_polished(1, gem(200, kind: :topaz), :oval)
  parcel.confirm(3, 1)
  expect parcel.correct_polished(3, gem(100, kind: :spinel), :oval) fails Refusal.breaks_pair
  parcel.correct_polished(3, gem(100, kind: :topaz), :oval)
}

test "removing a piece frees its stones, and its number isn't used again" {
  var parcel = parcel_of([gem(300), gem(400), gem(500)], [gem(100), gem(150)])
  parcel.confirm(1, 1)
  parcel.confirm(2, 2)
  parcel.remove_rough(1)
  expect parcel.polished.values().map(it => it.origin) == [none, some(2)]
  parcel.add_rough(gem(300))
  expect parcel.rough.keys() == [2, 3, 4]
}

test "a saved parcel that breaks a rule isn't read" {
  var parcel = parcel_of([gem(300)], [gem(100), gem(150)])
  parcel.confirm(1, 1)
  parcel.confirm(2, 1)
  saved = json.encode(parcel)
  expect json.try_decode<Parcel>(saved) == parcel
  expect json.try_decode<Parcel>(saved.replace("300", "249")) is none
  expect json.try_decode<Parcel>(saved.replace(`"origin":1`, `"origin":7`)) is none
}

test "a parcel that was saved with two minerals from one piece is still read, and can be mended" {
  var parcel = parcel_of([gem(1000, kind: :unknown)], [gem(200), gem(200, kind: :unknown)])
  parcel.confirm(1, 1)
  parcel.confirm(2, 1)
  saved = json.encode(parcel).replace(`"stone":{"kind":"unknown"`, `"stone":{"kind":"spinel"`)
  var mixed = json.decode<Parcel>(saved)
  expect mixed.stones_from(1) == [1, 2] and mixed.polished[2].stone.kind == :spinel
  mixed.correct_polished(2, gem(200, kind: :unknown), :oval)
  expect mixed == parcel
}

test "correcting a stone keeps its origin, and the pieces that were turned down for it" {
  var parcel = parcel_of([gem(300), gem(400), gem(500)], [gem(100)])
  parcel.turn_down(1, 1)
  parcel.turn_down(1, 3)
  parcel.confirm(1, 2)
  parcel.correct_polished(1, gem(110), :pear)
  expect parcel.polished[1] == Polished { stone: gem(110), cut: :pear, origin: 2, not_from: [1, 3] }
  parcel.unpair(1)
  parcel.reconsider(1, 1)
  expect parcel.polished[1] == Polished { stone: gem(110), cut: :pear, not_from: [3] }
}

// The form tells these apart, and offers to unpair only when a pair is in the way.
test "a stone that has been removed can't be corrected" {
  var parcel = parcel_of([gem(300)], [gem(100)])
  parcel.remove_rough(1)
  parcel.remove_polished(1)
  expect parcel.correct_rough(1, gem(300)) fails Refusal.no_such_stone
  expect parcel.correct_polished(1, gem(100), :oval) fails Refusal.no_such_stone
}

test "what's handed back leaves less for stones, whichever is entered first" {
  var parcel = parcel_of([gem(1000)], [gem(300), gem(301), gem(601)])
  parcel.confirm(1, 1)
  expect hand_back(edit parcel, 1, 701) fails Refusal.breaks_pair
  hand_back(edit parcel, 1, 700)
  hand_back(edit parcel, 1, 400)
  expect parcel.confirm(2, 1) fails Refusal.no_room
  expect parcel.confirm(3, 1) fails Refusal.impossible
  expect parcel.correct_polished(1, gem(601), :oval) fails Refusal.breaks_pair
  expect parcel.rough[1].weight == 1000 and parcel.stones_from(1) == [1]
}

test "what's handed back is saved only if there is some, and is read only if it's possible" {
  var parcel = parcel_of([gem(1000), gem(700)], [gem(300)])
  parcel.confirm(1, 1)
  expect not json.encode(parcel).contains("handed_back")
  hand_back(edit parcel, 1, 400)
  hand_back(edit parcel, 2, 100)
  saved = json.encode(parcel)
  expect json.try_decode<Parcel>(saved) == parcel
  for (sound, damaged) in [
    (`"handed_back":400`, `"handed_back":701`),
    (`"handed_back":100`, `"handed_back":701`),
    (`"handed_back":100`, `"handed_back":-1`),
    (`"weight":300`, `"weight":300,"handed_back":1`),
  ] {
    expect json.try_decode<Parcel>(saved.replace(sound, damaged)) is none
  }
}

test "a parcel from before rough could be handed back opens, with its pieces as full as can be" {
  stone = `{"kind":"corundum","color":"blue","weight":500,"note":""}`
  saved = `{"rough":[[1,S],[2,S],[3,S]],"polished":[[1,{"stone":S,"cut":"oval","origin":1,"not_from":[]}],[2,{"stone":S,"cut":"oval","not_from":[]}]],"next_rough":4,"next_polished":3,"norms":{"faceted":{"low":25,"high":50},"cabochon":{"low":35,"high":65}},"lots":[[1,{"pieces":[2,3],"sharing":[[2,3]]}]],"next_lot":2}`.replace(
    "S",
    stone,
  )
  expect json.encode(json.decode_strict<Parcel>(saved)) == saved
}
