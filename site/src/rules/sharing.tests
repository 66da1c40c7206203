import random

fn is_way(weights: [Int], gems: [Claimant], places: [Int]) -> Bool {
  for index, at in places {
    together = List.filled_by(places.size, it => it).filter(it => places[it] == at)
    minerals = Set.of(together.map(it => gems[it].kind).filter(kind => kind != :unknown))
    if not gems[index].options.has(at) or minerals.size > 1 { return false }
    if together.sum(it => gems[it].weight) > weights[at] { return false }
  }

  true
}

fn has_way(weights: [Int], gems: [Claimant], places: List<Int>) -> Bool {
  if not is_way(weights, gems, places) { return false }
  next = gems.get(places.size) else return true
  next.options.any(at => has_way(weights, gems, places + [at]))
}

fn answer(weights: [Int], gems: [Claimant]) -> Unshared? {
  places = share_out(weights, gems) catch why { return why }
  expect places.size == gems.size and is_way(weights, gems, places)
  none
}

fn anywhere(weights: [Int], pieces: Int) -> List<Claimant> {
  weights.map(weight => Claimant {
    weight,
    kind: :corundum,
    options: List.filled_by(pieces, at => at),
  })
}

test "a way is found exactly when trying them all finds one" {
  set_time_limit(120s)
  var found = 0
  for seed in 0..1500 {
    var rng = random.new(seed)
    weights = List.filled_by(2 + rng.below(3), _ => 4 + rng.below(9))
    gems = List.filled_by(1 + rng.below(7), _ => Claimant {
      weight: 1 + rng.below(6),
      kind: [Kind.corundum, :corundum, :spinel, :unknown][rng.below(4)],
      options: List.filled_by(weights.size, at => at).filter(_ => rng.below(6) > 0),
      last: if rng.below(2) == 0 { rng.below(weights.size) } else { none },
    })

    expected: Unshared? = if has_way(weights, gems, []) { none } else { :no_way }
    expect answer(weights, gems) == expected
    if expected is none { found += 1 }

    // Above twelve stones this is the only search, so it's held to the same answers.
    start = Layout {
      rooms: weights.map(left => Room { left, kind: :unknown }),
      places: List.filled(gems.size, none),
    }

    layout = by_backtracking(start, gems, max_options_tried) catch why {
      expect why == expected
      continue
    }

    expect is_way(weights, gems, layout.places.filter_map(place => place))
  }

  expect 500 < found < 1200
}

test "twelve stones are always decided, and thirteen may not be" {
  // Each piece has room for just one stone, and there's one piece too few.
  pieces = List.filled_by(12, at => 500 + at)
  expect answer(pieces[..11], anywhere(List.filled(12, 300), 11)) == :no_way
  expect answer(pieces, anywhere(List.filled(12, 300), 12)) is none
  expect answer(pieces, anywhere(List.filled(13, 300), 12)) == :undecided
}

test "twelve stones that fill their pieces exactly are shared, where the tightest fit goes wrong" {
  stones = [41, 39, 38, 36, 35, 34, 33, 31, 30, 29, 28, 26]
  expect answer(List.filled(4, 100), anywhere(stones, 4)) is none
}

test "a way that still works is kept, however hard it would be to find" {
  var gems = anywhere(List.filled(30, [40, 33, 27]).flat_map(three => three.list()), 30)
  for index in 0..gems.size { gems[index].last = index / 3 }
  expect share_out(List.filled(30, 100), gems) == List.filled_by(90, index => index / 3)
}
