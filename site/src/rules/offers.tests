import ./example { example_parcel }
import ./model { arrangements, could_be_lot, plausible }
import ./ranking { rank }
import ./samples {
  drawn_parcel, drawn_with_lot, everything, gem, outside_lots, parcel_of, sapphires,
  with_some_handed_back,
}

fn offered(parcel: Parcel) -> List<Members> { offers(parcel, rank(parcel)) }

expect offered(example_parcel()) == [Members { pieces: [2, 3], stones: [2, 5] }]

test "each kind of look-alike is a lot of its own" {
  (sapphire, spinel) = (gem(500), gem(500, kind: :spinel))
  parcel = parcel_of([spinel, sapphire, spinel, sapphire], [gem(180), gem(180, kind: :spinel)])
  expect offered(parcel)
    == [Members { pieces: [1, 3], stones: [2] }, Members { pieces: [2, 4], stones: [1] }]
}

test "too many stones to weigh are offered together, unless they couldn't all fit" {
  crowd = sapphires(List.filled(40, 500), List.filled(44, 160))
  expect offered(crowd) == [everything(crowd)]
  expect offered(sapphires(List.filled(40, 500), List.filled(44, 260))).is_empty()
}

// Grows a group from each tied piece, until no tied stone reaches beyond it.
fn due_offers(parcel: Parcel) -> List<Members> {
  close = plausible(arrangements(parcel))
  origins = Map.of(parcel.polished.keys(), it => (it, Set.of(close.map(way => way.origins[it]))))
  ties = origins.values().filter(it => it.size > 1)
  var due = List<Members>()
  for first, _ in parcel.rough {
    var pieces = [first].list()
    for _ in 0..parcel.rough.size {
      reached = ties.filter(tie => pieces.any(piece => tie.has(piece)))
      pieces = parcel.rough.keys().filter(piece => reached.any(tie => tie.has(piece)))
    }

    stones = origins.keys().filter(number => pieces.any(piece => origins[number].has(piece)))
    if pieces.first() == first and could_be_lot(parcel, pieces, stones) {
      due.push(Members { pieces, stones })
    }
  }

  due
}

test "the offers are those that trying every arrangement calls for, and each can be accepted" {
  set_time_limit(120s)
  is_any_handed_back = each(false, true)
  var count = 0, with_pairs = 0

  // With rough handed back there are fewer ties, so it takes more parcels to find as many offers.
  for seed in 0..if is_any_handed_back { 10_000 } else { 5000 } {
    var parcel = if seed % 3 == 0 { drawn_with_lot(seed) } else { drawn_parcel(seed) }
    if is_any_handed_back { parcel = with_some_handed_back(parcel, seed) }
    found = offered(parcel)
    expect found == due_offers(outside_lots(parcel))
    for offer in found {
      parcel.make_lot(offer)
      count += 1
      if offer.stones.any(number => parcel.polished[number].origin is not none) { with_pairs += 1 }
    }
  }

  expect count > 300 and with_pairs > 30
}
