import ./doubt { color_match, doubt_of }
import ./samples { gem, parcel_of, sized }
import ./stone { Stone }

fn verdicts(parcel: Parcel) -> List<Verdict> {
  findings = rank(parcel).findings
  findings.keys().sorted().map(number => findings[number].verdict)
}

test "stones in a different order find their pieces by ordinary losses" {
  parcel = parcel_of([gem(1000), gem(300)], [gem(110), gem(380)])
  expect verdicts(parcel) == [:likely(2), :likely(1)]
}

test "twins are uncertain, until one of them is confirmed" {
  var parcel = parcel_of([gem(500), gem(520)], [gem(190), gem(200)])
  expect verdicts(parcel) == [:uncertain([1, 2]), :uncertain([2, 1])]
  expect rank(parcel).spoken_for.size == 2
  parcel.confirm(1, 2)
  expect verdicts(parcel) == [:likely(1)]
}

test "a stone that fits two pieces leaves the one that another stone needs" {
  rough = [sized(500, 1400, 800, 600), sized(500, 1000, 800, 600)]
  parcel = parcel_of(rough, [sized(190, 800, 700, 500), sized(190, 1200, 600, 400)])
  expect verdicts(parcel) == [:likely(2), :likely(1)]
}

test "a piece may have been sawn in two" {
  parcel = parcel_of([gem(1000)], [gem(200), gem(180)])
  expect verdicts(parcel) == [:likely(1), :likely(1)]
  [lead] = rank(parcel).findings[1].leads else panic("there's one piece")
  expect lead.partners == [some(2)] and lead.outcome.tenths == 380
}

test "two stones that can't both be from the only piece are both uncertain" {
  parcel = parcel_of([gem(300)], [gem(151), gem(150)])
  expect verdicts(parcel) == [:uncertain([1, none]), :uncertain([1, none])]
}

test "two halves that outweigh a piece by a hundredth aren't offered together" {
  parcel = parcel_of([gem(300)], [gem(151), gem(150)])
  stories = weigh(parcel, clusters(parcel)[0]).stories
  expect stories.all(story => story.stones.size < 2)
}

test "other halves that are about as good as each other are all named" {
  parcel = parcel_of([gem(1000)], [gem(200), gem(180), gem(40)])
  expect rank(parcel).findings[1].leads[0].partners == [some(2), some(3)]
}

test "a third stone from one piece is left for the digger to confirm" {
  var parcel = parcel_of([gem(1000)], List.filled(3, gem(130)))
  parcel.confirm(1, 1)
  parcel.confirm(2, 1)
  expect verdicts(parcel) == [:unexplained]
  parcel.confirm(3, 1)
}

test "a very low yield is still a pairing, but a stone with no possible piece is unexplained" {
  parcel = parcel_of([gem(1000)], [gem(40), gem(100, kind: :topaz)])
  expect verdicts(parcel) == [:likely(1), :unexplained]
}

test "a cluster that's too large to search has no likely pairs, and spoils no other" {
  rough = List.filled(30, gem(500)) + [gem(500, kind: :spinel)]
  parcel = parcel_of(rough, List.filled(30, gem(200)) + [gem(200, kind: :spinel)])
  expect rank(parcel).likely_pairs() == [(31, 31)]
  expect rank(parcel).findings[1].front_runners().size == 30
}

// The rest compares the ranking with trying every origin for every stone.

type Tenths = Int where 1 <= it <= 12
type Look = blue | purple | red | spinel
type Few = List<(Tenths, Look)> where it.size <= 4
type Place = Int where 1 <= it <= 4

fn stone_for(weight: Int, look: Look) -> Stone {
  match look {
    :blue => gem(weight)
    :purple => gem(weight, color: :purple)
    :red => gem(weight, color: :red)
    :spinel => gem(weight, kind: :spinel)
  }
}

// Each arrangement is a copy of the parcel, with more pairs confirmed.
fn arrangements(parcel: Parcel) -> List<Parcel> {
  var all = [parcel].list()
  for number, it in parcel.polished {
    for before in copy all {
      for piece, rough in parcel.rough {
        if it.not_from.has(piece) or color_match(rough.color, it.stone.color) == :far { continue }
        if before.stones_from(piece).size >= 2 { continue }
        var after = copy before
        after.confirm(number, piece) catch _ { continue }
        all.push(after)
      }
    }
  }

  all
}

fn total_doubt(parcel: Parcel) -> Int {
  gems = parcel.polished.values()
  no_origin_doubt * gems.count(it => it.origin is none) + parcel.rough.keys().sum(piece => {
    doubt_of(parcel.norms, parcel.rough[piece], gems.filter(it => it.origin == piece))
  })
}

test "verdicts agree with trying every arrangement" (
  rough: Few,
  polished: Few,
  confirmed: (Place, Place)?,
  set_aside: (Place, Place),
) {
  var parcel = parcel_of(
    rough.map(((weight, look)) => stone_for(weight * 25, look)),
    polished.map(((weight, look)) => stone_for(weight * 10, look)),
  )
  if confirmed is some((number, piece)) {
    _ = parcel.confirm(number, piece) catch _ {}
  }

  parcel.set_aside(set_aside.0, set_aside.1)

  all = arrangements(parcel)
  best = all.map(total_doubt).min() else panic("leaving every stone unpaired is an arrangement")
  plausible = all.filter(it => total_doubt(it) <= best + 5)
  ranking = rank(parcel)
  expect ranking.findings.size == parcel.polished.count((_, it) => it.origin is none)
  for number, finding in ranking.findings {
    origins = Set.of(plausible.map(it => it.polished[number].origin))
    match finding.verdict {
      :likely(piece) => expect origins == Set.of([some(piece)])
      :unexplained => expect origins.size == 1 and origins.has(none)
      :uncertain(tied) => expect origins == Set.of(tied) and tied.size > 1
    }
  }

  for piece, _ in parcel.rough {
    if parcel.weight_back(piece) > 0 { continue }
    expect ranking.spoken_for.has(piece) == plausible.all(it => it.weight_back(piece) > 0)
  }

  // This would fail if two likely pairs clashed.
  for (number, piece) in ranking.likely_pairs() { parcel.confirm(number, piece) }
}
