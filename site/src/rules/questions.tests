import ./accusing { is_accusing }
import ./model {
  arrangements, could_be_lot, joint_yield, plain_yield, plausible, possible_origins,
  strays_waited_for,
}
import ./ranking { rank }
import ./samples {
  as_lot, drawn_parcel, drawn_with_lot, gem, hand_back, outside_lots, parcel_of, sapphires,
  with_some_handed_back,
}
import ./stone { Stone }

fn asked(parcel: Parcel) -> List<(Topic, Text)> {
  questions(parcel, rank(parcel)).map(question => (question.topic, question.fact))
}

test "there's nothing to ask before stones come back, or when all is ordinary" {
  expect asked(parcel_of([gem(500)], [])).is_empty()
  var parcel = parcel_of([gem(500)], [gem(200)])
  expect asked(parcel).is_empty()
  parcel.confirm(1, 1)
  expect asked(parcel).is_empty()
}

test "a piece and a stone that match nothing are each asked about" {
  expect asked(parcel_of([gem(500)], [gem(200, kind: :topaz)])) == [
    (:unmatched, "I haven't matched a polished stone to R1 (5.00 ct blue sapphire)."),
    (:no_origin, "I can't find the rough piece for P1 (2.00 ct blue topaz)."),
  ]
}

test "when either of two pieces could be the one without a stone, neither is singled out" {
  expect asked(parcel_of([gem(500), gem(510)], [gem(200)])) == [
    (:maybe_unmatched, "I can't yet tell whether a stone came back from R1 or R2."),
    (:which_piece, "P1 (2.00 ct blue sapphire) could be from R1 or R2."),
  ]
}

test "a low yield isn't raised while the other half may be on the table" {
  var parcel = parcel_of([gem(1000)], [gem(150), gem(180)])
  parcel.confirm(1, 1)
  expect asked(parcel).is_empty()
  parcel.remove_polished(2)
  expect asked(parcel)
    == [(:low_yield, "R1 (10.00 ct blue sapphire) came back as P1, at 15.0% of its weight.")]
}

test "a high yield and a new color are asked about once they're confirmed" {
  var parcel = parcel_of([gem(1000, color: :milky)], [gem(600)])
  parcel.confirm(1, 1)
  expect asked(parcel) == [
    (:high_yield, "R1 (10.00 ct geuda) came back as P1, at 60.0% of its weight."),
    (:new_color, "R1 (10.00 ct geuda) came back as P1 (6.00 ct blue sapphire)."),
  ]
}

test "a crowd of look-alikes gets one question, and no piece is called missing" {
  parcel = parcel_of(List.filled(20, gem(500)) + [gem(5000)], List.filled(20, gem(200)))
  expect asked(parcel).map(it => it.0) == [Topic.maybe_unmatched, :crowded]
}

test "the question about a crowd leaves out the stones that were weighed" {
  rough = List.filled(20, gem(500)) + [gem(500, kind: :topaz)]
  parcel = parcel_of(rough, [gem(200, kind: :topaz)] + List.filled(17, gem(200)))
  expect tags_in(asked(parcel)[1].1) == List.filled_by(17, index => "P{index + 2}")
}

test "a low yield isn't raised while the other half may be in a crowd" {
  var parcel = parcel_of([gem(1000)] + List.filled(20, gem(500)), List.filled(21, gem(150)))
  parcel.confirm(1, 1)
  expect fate(parcel, rank(parcel), 1) is :cut(it) and it.is_so_far
  expect asked(parcel).map(it => it.0) == [Topic.maybe_unmatched, :crowded]
  expect asked(parcel)[1].1.starts_with("I haven't yet placed P2, P3, P4, ")

  for number in 2..=21 { parcel.turn_down(number, 1) }
  expect asked(parcel).map(it => it.0) == [Topic.maybe_unmatched, :crowded, :low_yield]
}

test "a low yield waits for each stone among too many to weigh, until it's turned down" {
  yellows = List.filled(17, gem(200, color: :yellow))
  var parcel = parcel_of([gem(1000), gem(500, color: :yellow)], [gem(150)] + yellows)
  parcel.confirm(1, 1)
  for number in 2..=18 {
    expect asked(parcel).map(it => it.0) == [Topic.maybe_unmatched, :crowded]
    parcel.turn_down(number, 1)
  }

  expect asked(parcel).map(it => it.0) == [Topic.maybe_unmatched, :crowded, :low_yield]
}

test "a stone that may be from no listed piece is asked about that way" {
  expect asked(parcel_of([gem(300)], [gem(151), gem(150)]))[0]
    == (:which_piece, "P1 (1.51 ct blue sapphire) could be from R1 or a piece that isn't listed.")
}

// Each question that's due, with the pieces and stones that it has to name.
fn due_questions(parcel: Parcel) -> List<(Topic, List<Text>)> {
  close = plausible(arrangements(parcel))
  var due = List<(Topic, List<Text>)>(), unsure = List<Text>()
  for piece, rough in parcel.rough {
    if rough.handed_back == rough.weight { continue }
    confirmed = parcel.stones_from(piece)
    giving_more = close.count(it => it.stones_from(piece).size > confirmed.size)
    if confirmed.is_empty() {
      if giving_more == 0 { due.push((:unmatched, ["R{piece}"])) }
      if 0 < giving_more < close.size { unsure.push("R{piece}") }
    } else if giving_more == 0 and strays_waited_for(parcel, close, piece).is_empty() {
      it = plain_yield(parcel, piece, confirmed)
      tags = ["R{piece}"] + confirmed.map(number => "P{number}")
      if it.tenths < it.low { due.push((:low_yield, tags)) }
      if it.tenths > it.high { due.push((:high_yield, tags)) }
    }
  }

  if not unsure.is_empty() { due.push((:maybe_unmatched, unsure)) }
  for number, it in parcel.polished {
    origins = Set.of(close.map(arrangement => arrangement.origins[number]))
    pieces = parcel.rough.keys().filter(piece => origins.has(piece)).map(piece => "R{piece}")
    if it.origin is some(piece) and parcel.rough[piece].color != it.stone.color {
      due.push((:new_color, pieces + ["P{number}"]))
    }

    if pieces.is_empty() { due.push((:no_origin, ["P{number}"])) }
    if origins.size > 1 { due.push((:which_piece, ["P{number}"] + pieces)) }
  }

  due.sorted_by(it => Int(it.0))
}

fn tags_in(fact: Str) -> List<Text> {
  var tags = List<Text>()
  for word in fact.replace(",", "").replace(".", "").replace("(", "").split(' ') {
    if word.size > 1 and word[0] is 'L' | 'R' | 'P' and word[1].is_digit() { tags.push(word) }
  }

  tags
}

test "the questions are those that trying every arrangement calls for" {
  set_time_limit(120s)
  is_any_handed_back = each(false, true)
  var topics = Set<Topic>()
  for seed in 0..2000 {
    var parcel = drawn_parcel(seed)
    if is_any_handed_back { parcel = with_some_handed_back(parcel, seed) }
    expect asked(parcel).map(((topic, fact)) => (topic, tags_in(fact))) == due_questions(parcel)
    for (topic, _) in asked(parcel) { topics.add(topic) }
  }

  expect Topic.all.filter(topic => not topics.has(topic))
    == [Topic.few_stones, :crowded, :low_lot, :high_lot]
}

test "a lot's questions name it and what's in it" {
  name = "L1 (R1, R2 and R3, 15.00 ct in all) came back as"
  expect asked(as_lot(sapphires([500, 500, 500], [150])))
    == [(:few_stones, "{name} P1, which is 1 stone so far from 3 pieces.")]
  expect asked(as_lot(sapphires([500, 500, 500], [60, 60, 60])))
    == [(:low_lot, "{name} P1, P2 and P3, at 12.0% of its weight.")]
  expect asked(as_lot(sapphires([500, 500, 500], [300, 300, 300])))
    == [(:high_lot, "{name} P1, P2 and P3, at 60.0% of its weight.")]
}

test "a lot has one question for its new colors, and a confirmed pair keeps its own" {
  stones = [gem(180, color: :pink), gem(180, color: :yellow), gem(90, color: :red)]
  var parcel = as_lot(parcel_of([gem(500), gem(500, color: :pink)], stones))
  start = "L1 (R1 and R2, 10.00 ct in all) came back as P1, P2 and P3."
  from_origins = "in color from every piece that could have given"
  expect asked(parcel) == [
    (
      :new_color,
      "{start} P2 (1.80 ct yellow sapphire) and P3 (0.90 ct ruby) each differ {from_origins} them.",
    ),
  ]
  parcel.confirm(1, 1)
  parcel.confirm(2, 2)
  expect asked(parcel) == [
    (:new_color, "{start} P3 (0.90 ct ruby) differs {from_origins} it."),
    (:new_color, "R1 (5.00 ct blue sapphire) came back as P1 (1.80 ct pink sapphire)."),
    (:new_color, "R2 (5.00 ct pink sapphire) came back as P2 (1.80 ct yellow sapphire)."),
  ]
}

test "a question that gives a weight that was sent also says what was handed back" {
  var parcel = parcel_of([gem(1000, color: :milky), gem(315, kind: :topaz)], [gem(180)])
  parcel.confirm(1, 1)
  hand_back(edit parcel, 1, 200)
  hand_back(edit parcel, 2, 100)
  start = "R1 (10.00 ct geuda, with 2.00 ct handed back) came back as P1"
  expect asked(parcel) == [
    (
      :unmatched,
      "I haven't matched a polished stone to R2 (3.15 ct blue topaz, with 1.00 ct handed back).",
    ),
    (:low_yield, "{start}, at 22.5% of the remaining weight."),
    (:new_color, "{start} (1.80 ct blue sapphire)."),
  ]

  var lot = as_lot(sapphires([500, 500], [180, 180]))
  hand_back(edit lot, 1, 300)
  hand_back(edit lot, 2, 100)
  expect asked(lot) == [
    (
      :high_lot,
      "L1 (R1 and R2, 10.00 ct in all, with 4.00 ct handed back) came back as P1 and P2, at 60.0% of the remaining weight.",
    ),
  ]
}

test "a piece that came back whole is no stone short, and lends no stone its color" {
  var parcel =
    as_lot(parcel_of([gem(500), gem(500), gem(500, color: :pink)], [gem(180, color: :pink)]))
  hand_back(edit parcel, 3, 500)
  start = "L1 (R1 and R2, 10.00 ct in all) came back as P1"
  aside = "not counting R3, which I got back uncut"
  expect asked(parcel) == [
    (:few_stones, "{start}, which is 1 stone so far from 2 pieces, {aside}."),
    (
      :new_color,
      "{start}, {aside}. P1 (1.80 ct pink sapphire) differs in color from every piece that could have given it.",
    ),
  ]
}

test "a lot's question gives each reason that pieces aren't counted" {
  var parcel = as_lot(sapphires([1000, 50, 500, 50, 500], [100]))
  for (piece, weight) in [(1, 200), (2, 10), (3, 500), (5, 500)] {
    hand_back(edit parcel, piece, weight)
  }

  expect asked(parcel).map(it => it.1) == [
    "I haven't matched a polished stone to R2 (0.50 ct blue sapphire, with 0.10 ct handed back).",
    "I haven't matched a polished stone to R4 (0.50 ct blue sapphire).",
    "L1 (R1, 10.00 ct in all, with 2.00 ct handed back) came back as P1, at 12.5% of the remaining weight, not counting R2 and R4, which I haven't matched a stone to, or R3 and R5, which I got back uncut.",
  ]
}

// The questions that are due about one lot, and about the pairs inside it.
fn due_for_lot(parcel: Parcel, lot: Int) -> List<(Topic, List<Text>)> {
  (pieces, stones) = (parcel.lots[lot].pieces.keys(), parcel.lots[lot].stones())
  origins = stones.flat_map(number => possible_origins(parcel, pieces, number))
  counted = pieces.filter(piece => origins.has(piece))
  tags = ["L{lot}"] + counted.map(piece => "R{piece}") + stones.map(number => "P{number}")
  whole = pieces.filter(piece => parcel.rough[piece].handed_back == parcel.rough[piece].weight)
  missing = pieces.filter(piece => not counted.has(piece) and not whole.has(piece))
  not_counted = (missing + whole).map(piece => "R{piece}")
  rest = outside_lots(parcel)
  close = plausible(arrangements(rest))
  has_stray = rest.polished.any((number, _) => {
    close.any(it => it.origins[number] is none) and could_be_lot(parcel, pieces, stones + [number])
  })

  var due = List<(Topic, List<Text>)>(), recolored = List<Text>()
  for piece in missing { due.push((:unmatched, ["R{piece}"])) }
  it = joint_yield(parcel, counted, stones)
  if stones.size < counted.size {
    due.push((:few_stones, tags + not_counted))
  } else if it.tenths < it.low and not has_stray {
    due.push((:low_lot, tags + not_counted))
  } else if it.tenths > it.high {
    due.push((:high_lot, tags + not_counted))
  }

  for number in stones {
    (origin, color) = (parcel.polished[number].origin, parcel.polished[number].stone.color)
    if origin is some(piece) {
      if parcel.rough[piece].color != color { due.push((:new_color, ["R{piece}", "P{number}"])) }
    } else if possible_origins(parcel, pieces, number)
        .all(piece => parcel.rough[piece].color != color) {
      recolored.push("P{number}")
    }
  }

  if not recolored.is_empty() { due.push((:new_color, tags + not_counted + recolored)) }
  due
}

test "with lots, the questions are those due for each lot and for the rest of the parcel" {
  set_time_limit(120s)
  is_any_handed_back = each(false, true)
  var topics = Set<Topic>()
  for seed in 0..4000 {
    var parcel = drawn_with_lot(seed)
    if is_any_handed_back { parcel = with_some_handed_back(parcel, seed) }
    due = due_questions(outside_lots(parcel))
      + parcel.lots.keys().flat_map(lot => due_for_lot(parcel, lot))
    found = asked(parcel).map(((topic, fact)) => (topic, tags_in(fact)))
    expect found.sorted_by(it => (Int(it.0), it.1.join(" ")))
      == due.sorted_by(it => (Int(it.0), it.1.join(" ")))
    for (topic, _) in found { topics.add(topic) }
  }

  expect Topic.all.filter(topic => not topics.has(topic)) == [Topic.crowded]
}

type Few = List<Stone> where it.size <= 5

test "no parcel gets an accusing question" (rough: Few, polished: Few) {
  var parcel = parcel_of(rough, polished.map(it => Stone { ..it, handed_back: none }))
  for number in 1..=3 {
    _ = parcel.confirm(number, number) catch _ {}
  }

  for question in questions(parcel, rank(parcel)) {
    expect not is_accusing(question.text()) and question.text().ends_with("?")
  }
}
