import ./model { Arrangement, PlainYield, arrangements, both_fit, plain_yield, plausible }
import ./origin { overhang }
import ./samples {
  drawn_parcel, drawn_with_lot, with_some_handed_back, gem, outside_lots, parcel_of, sized,
}
import ./stone { Cut, Dimensions, Kind, Stone }
import ./yields { Norms }

fn verdicts(parcel: Parcel) -> List<Verdict> {
  findings = rank(parcel).findings
  findings.keys().sorted().map(number => findings[number].verdict)
}

test "stones in a different order find their pieces by ordinary losses" {
  parcel = parcel_of([gem(1000), gem(300)], [gem(110), gem(380)])
  expect verdicts(parcel) == [:likely(2), :likely(1)]
}

test "twins are uncertain, until one of them is confirmed" {
  var parcel = parcel_of([gem(500), gem(520)], [gem(190), gem(200)])
  expect verdicts(parcel) == [:uncertain([1, 2]), :uncertain([2, 1])]
  expect rank(parcel).spoken_for.size == 2
  parcel.confirm(1, 2)
  expect verdicts(parcel) == [:likely(1)]
}

test "a stone that fits two pieces leaves the one that another stone needs" {
  rough = [sized(500, 1400, 800, 600), sized(500, 1000, 800, 600)]
  parcel = parcel_of(rough, [sized(190, 800, 700, 500), sized(190, 1200, 600, 400)])
  expect verdicts(parcel) == [:likely(2), :likely(1)]
}

test "a piece may have been sawn in two" {
  parcel = parcel_of([gem(1000)], [gem(200), gem(180)])
  expect verdicts(parcel) == [:likely(1), :likely(1)]
  [lead] = rank(parcel).findings[1].leads else panic("there's one piece")
  expect lead.partners == [some(2)] and lead.outcome.tenths == 380
}

test "a piece of no known kind isn't sawn into a sapphire and a spinel" {
  var parcel = parcel_of([gem(1000, kind: :unknown)], [gem(200), gem(200, kind: :spinel)])
  expect verdicts(parcel) == [:uncertain([1, none]), :uncertain([1, none])]
  parcel.confirm(1, 1)
  expect verdicts(parcel) == [:unexplained]
}

test "two stones that can't both be from the only piece are both uncertain" {
  parcel = parcel_of([gem(300)], [gem(151), gem(150)])
  expect verdicts(parcel) == [:uncertain([1, none]), :uncertain([1, none])]
}

test "two halves that outweigh a piece by a hundredth aren't offered together" {
  parcel = parcel_of([gem(300)], [gem(151), gem(150)])
  stories = weigh(parcel, clusters(parcel)[0]).stories
  expect stories.all(story => story.stones.size < 2)
}

test "two halves that weigh just as much as a piece are weighed as a pair" {
  parcel = parcel_of([gem(300)], [gem(150), gem(150)])
  expect weigh(parcel, clusters(parcel)[0]).stories.any(story => story.stones == [1, 2])
}

test "other halves that are about as good as each other are all named" {
  parcel = parcel_of([gem(1000)], [gem(200), gem(180), gem(40)])
  expect rank(parcel).findings[1].leads[0].partners == [some(2), some(3)]
}

test "a third stone from one piece is left for the digger to confirm" {
  var parcel = parcel_of([gem(1000)], List.filled(3, gem(130)))
  parcel.confirm(1, 1)
  parcel.confirm(2, 1)
  expect verdicts(parcel) == [:unexplained]
  parcel.confirm(3, 1)
}

test "a very low yield is still a pairing, but a stone with no possible piece is unexplained" {
  parcel = parcel_of([gem(1000)], [gem(40), gem(100, kind: :topaz)])
  expect verdicts(parcel) == [:likely(1), :unexplained]
}

test "a cluster that's too large to search has no likely pairs, and spoils no other" {
  rough = List.filled(30, gem(500)) + [gem(500, kind: :spinel)]
  parcel = parcel_of(rough, List.filled(30, gem(200)) + [gem(200, kind: :spinel)])
  expect rank(parcel).likely_pairs() == [(31, 31)]
  expect rank(parcel).findings[1].front_runners().size == 30
}

test "fifteen stones that compete are weighed together, and seventeen aren't" {
  set_time_limit(120s)
  rough = List.filled(7, gem(1000)) + [gem(1000, color: :purple)]
  polished = List.filled(14, gem(200)) + [gem(400, color: :purple)]
  expect verdicts(parcel_of(rough, polished))
    == List.filled(14, Verdict.uncertain([1, 2, 3, 4, 5, 6, 7])) + [Verdict.likely(8)]

  crowd = rank(parcel_of(rough, polished + [gem(200), gem(200)]))
  expect crowd.findings.all((_, it) => not it.is_weighed_fully and it.verdict is :uncertain(_))
  expect crowd.findings[15].leads.map(it => it.piece) == [8, 1, 2, 3, 4, 5, 6, 7]
  expect crowd.spoken_for.is_empty()
}

// The rest compares the ranking with trying every origin for every stone.

fn expect_same_as_model(take parcel: Parcel) {
  all = arrangements(parcel)
  close = plausible(all)
  ranking = rank(parcel)
  expect ranking.findings.size == parcel.polished.count((_, it) => it.origin is none)
  for number, finding in ranking.findings {
    origins = Set.of(close.map(it => it.origins[number]))
    match finding.verdict {
      :likely(piece) => expect origins == Set.of([some(piece)])
      :unexplained => expect origins.size == 1 and origins.has(none)
      :uncertain(tied) =>
        expect origins == Set.of(tied) and tied.size == origins.size and tied.size > 1
    }

    expect_same_leads(parcel, number, finding.leads, all)
  }

  for piece, _ in parcel.rough {
    if parcel.confirmed_weight(piece) > 0 { continue }
    expect ranking.spoken_for.has(piece) == close.all(it => not it.stones_from(piece).is_empty())
  }

  // This would fail if two likely pairs clashed.
  for (number, piece) in ranking.likely_pairs() { parcel.confirm(number, piece) }
}

fn expect_same_leads(parcel: Parcel, number: Int, leads: [Lead], all: [Arrangement]) {
  pieces = parcel.rough.keys().filter(piece => all.any(it => it.origins[number] == piece))
  expect leads.map(it => it.piece).sorted() == pieces

  var doubts = List<Int>()
  for lead in leads {
    close = plausible(all.filter(it => it.origins[number] == lead.piece))
    doubts.push(close.map(it => it.doubt).min() else panic("a lead is in some arrangement"))
    partners = close.map(it => it.stones_from(lead.piece)
      .first_where(other => { other != number and parcel.polished[other].origin is none }))
    expect Set.of(lead.partners) == Set.of(partners)

    stones = parcel.stones_from(lead.piece) + [number] + lead.partners[..1].filter_map(it => it)
    (tenths, band) = (lead.outcome.tenths, lead.outcome.band)
    expect PlainYield { tenths, low: band.low * 10, high: band.high * 10 }
      == plain_yield(parcel, lead.piece, stones)
  }

  // The model counts other clusters' doubts too, so only the gaps between leads are the same.
  expect doubts == doubts.sorted()
  expect leads.map(it => it.doubt - leads[0].doubt) == doubts.map(it => it - doubts[0])
}

type Tenths = Int where 1 <= it <= 12
type Look = blue | purple | red | spinel | not_sure
data Drawn { tenths: Tenths, look: Look, size: (Tenths, Tenths, Tenths)?, cut: Cut }
type Few = List<Drawn> where it.size <= 4
type Place = Int where 1 <= it <= 4

fn Drawn.stone(self, weight_step: Int, size_step: Int) -> Stone {
  weight = @tenths * weight_step
  stone = match @look {
    :blue => gem(weight)
    :purple => gem(weight, color: :purple)
    :red => gem(weight, color: :red)
    :spinel => gem(weight, kind: :spinel)
    :not_sure => gem(weight, kind: :unknown)
  }

  Stone {
    ..stone,
    size: @size.map(((a, b, c)) => Dimensions(a * size_step, b * size_step, c * size_step)),
  }
}

test "verdicts agree with trying every arrangement" (
  rough: Few,
  polished: Few,
  norms: Norms,
  confirmed: (Place, Place)?,
  turned_down: (Place, Place),
) {
  var parcel = parcel_of(rough.map(it => it.stone(25, 100)), [])
  for it in polished { parcel.add_polished(it.stone(10, 50), it.cut) }
  parcel.norms = norms
  if confirmed is some((number, piece)) {
    _ = parcel.confirm(number, piece) catch _ {}
  }

  parcel.turn_down(turned_down.0, turned_down.1)
  expect_same_as_model(parcel)
}

test "busy parcels agree with trying every arrangement too" (seed: Int) {
  expect_same_as_model(drawn_parcel(seed))
}

// Generated parcels differ from run to run. These don't, and are known to have the hard cases.
test "three thousand fixed parcels agree, among them each kind of hard case" {
  set_time_limit(120s)
  var seen = Map<Text, Int>()
  for seed in 0..3000 {
    parcel = drawn_parcel(seed)
    expect_same_as_model(parcel)
    for name in hard_cases(parcel) { seen.get_or_insert(name, 0) += 1 }
  }

  expect seen.size == 9 and seen.all((_, count) => count >= 10)
}

test "so do parcels with rough that was handed back" {
  set_time_limit(120s)
  var reranked = 0
  for seed in 0..2000 {
    parcel = with_some_handed_back(drawn_parcel(seed), seed)
    expect_same_as_model(parcel)
    if rank(parcel).likely_pairs() != rank(drawn_parcel(seed)).likely_pairs() { reranked += 1 }
  }

  expect reranked > 200
}

fn hard_cases(parcel: Parcel) -> Set<Text> {
  var found = Set<Text>()
  for number, finding in rank(parcel).findings {
    it = parcel.polished[number]
    if finding.front_runners().size > 1 { found.add("tied pieces") }
    lead = finding.leads.first() else continue
    rough = parcel.rough[lead.piece]
    if it.cut == :cabochon { found.add("a cabochon") }
    if it.stone.kind == :unknown { found.add("a stone of no known kind") }
    if rough.kind == :unknown { found.add("a piece of no known kind") }
    if parcel.norms != Norms {} { found.add("other usual yields") }
    if overhang(rough, it.stone) > 0 { found.add("a snug fit") }
    if parcel.confirmed_weight(lead.piece) > 0 { found.add("a confirmed other half") }
    other = parcel.polished[lead.partners[0] else continue]
    if not both_fit(rough, it.stone, other.stone) { found.add("cramped halves") }
    if (it.cut == :cabochon) != (other.cut == :cabochon) { found.add("halves of two styles") }
  }

  found
}

test "the rest of a parcel is ranked as if its lots weren't there" {
  set_time_limit(120s)
  parcels = List.filled_by(1000, seed => drawn_with_lot(seed)).filter(it => not it.lots.is_empty())
  expect parcels.size > 300
  for parcel in parcels { expect rank(parcel) == rank(outside_lots(parcel)) }
}
