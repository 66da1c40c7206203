// The questions to take back to the cutter. Each states a fact from the lists, and then asks.
import ./account { fate, may_rise }
import ./confirmed_yield { Yield, is_final_and_low }
import ./counting { counted_pieces, is_possible_in_lot, may_be_cut, not_counting, uncounted_pieces }
import ./doubt { Outcome }
import ./lot { lot_tag }
import ./lot_account { has_fewer_stones, is_lot_so_far, is_short_of_stones, lot_yield }
import ./measures { carats }
import ./origin { could_give }
import ./parcel { Parcel, polished_tag, rough_tag }
import ./ranking { Ranking }
import ./weights { weight_handed_back, weight_out }
import ./wording { Topic, listed, with_handed_back }
import ./yields { percent_text }

pub data Question { topic: Topic, fact: Text }

pub fn Question.text(self) -> Text {
  claim result.ends_with(@topic.ask)

  "{@fact} {@topic.ask}"
}

// A low yield is only raised for a piece that has no other stone in the running, and waits for no
// stray.
spec fn is_fair(parcel: Parcel, ranking: Ranking, question: Question) -> Bool {
  question.topic != :low_yield or any piece, _ in parcel.rough {
    question.fact.starts_with("R{piece} ")
      and parcel.polished_weight(piece) > 0
      and parcel.lot_of_piece(piece) is none
      and not may_rise(parcel, ranking, piece)
  }
}

// A lot's yield, low or high, is only raised once it's final.
spec fn is_fair_to_lots(parcel: Parcel, ranking: Ranking, question: Question) -> Bool {
  (question.topic is not :low_lot | :high_lot) or any lot, _ in parcel.lots {
    question.fact.starts_with("L{lot} ") and not is_lot_so_far(parcel, ranking, lot)
  }
}

// A stone is only missed from rough that the cutter still had.
spec fn misses_only_kept_rough(parcel: Parcel, question: Question) -> Bool {
  match question.topic {
    :unmatched => any piece, rough in parcel.rough {
      question.fact.starts_with("I haven't matched a polished stone to R{piece} ")
        and rough.net_weight() > 0
    }
    :few_stones => any lot, _ in parcel.lots {
      question.fact.starts_with("L{lot} ") and has_fewer_stones(parcel, lot)
    }
    else => true
  }
}

// The cutter kept some of the piece, and no stone that came back in its lot can be from it.
spec fn is_missing_from_lot(parcel: Parcel, piece: Int) -> Bool {
  parcel.lot_of_piece(piece) is some(lot)
    and parcel.rough[piece].net_weight() > 0
    and every number, gem in parcel.polished {
      parcel.lot_of_stone(number) != lot or not could_give(parcel.rough[piece], gem.stone)
    }
}

proof fn gave_nothing(parcel: Parcel, piece: Int) {
  require parcel.rough.has(piece)
  claim if is_missing_from_lot(parcel, piece) {
    not may_be_cut(parcel, piece) and not parcel.polished.is_empty()
  }

  if is_missing_from_lot(parcel, piece) and parcel.lot_of_piece(piece) is some(lot) {
    prove parcel.lots[lot].is_possible(parcel.rough, parcel.polished)
    prove parcel.polished.has(parcel.lots[lot].stones()[0])

    // A stone that's confirmed from the piece would be in its lot, and possible from it.
    prove every number, gem in parcel.polished { gem.origin != piece }
    prove parcel.polished_weight(piece) == 0
  }
}

spec fn asks_after(asked: [Question], piece: Int) -> Bool {
  any question in asked {
    question.fact.starts_with("I haven't matched a polished stone to R{piece} ")
  }
}

pub fn questions(parcel: Parcel, ranking: Ranking) -> List<Question> {
  claim every question in result { is_fair(parcel, ranking, question) }
  claim every question in result { is_fair_to_lots(parcel, ranking, question) }
  claim every question in result { misses_only_kept_rough(parcel, question) }
  claim every piece, _ in parcel.rough {
    if is_missing_from_lot(parcel, piece) { asks_after(result, piece) }
  }

  prove every piece, _ in parcel.rough {
    if is_missing_from_lot(parcel, piece) { not parcel.polished.is_empty() }
  } by {
    gave_nothing(parcel, piece)
  }

  // Nothing is missing while the whole parcel is still with the cutter.
  if parcel.polished.is_empty() { return [] }

  about_stones = parcel.polished.keys().filter_map(number => about_stone(parcel, ranking, number))
  about_lots = parcel.lots.keys().flat_map(lot => about_lot(parcel, ranking, lot))
  all = about_pieces(parcel, ranking) + about_lots + about_stones + about_crowd(ranking)
  all.sorted_by(question => Int(question.topic))
}

fn about_pieces(parcel: Parcel, ranking: Ranking) -> List<Question> {
  claim every question in result { is_fair(parcel, ranking, question) }
  claim every question in result { question.topic is not :low_lot | :high_lot }
  claim every question in result { misses_only_kept_rough(parcel, question) }
  claim every piece, _ in parcel.rough {
    if is_missing_from_lot(parcel, piece) { asks_after(result, piece) }
  }

  var found = List<Question>(), unsure = List<Text>()
  for piece, _ in parcel.rough {
    invariant every question in found { misses_only_kept_rough(parcel, question) }
    invariant every other, _ in parcel.rough {
      if not _rest.has(other) and is_missing_from_lot(parcel, other) { asks_after(found, other) }
    }

    proof gave_nothing(parcel, piece)
    match fate(parcel, ranking, piece) {
      :unmatched => {
        fact = "I haven't matched a polished stone to {piece_name(parcel, piece)}."
        prove fact.starts_with("I haven't matched a polished stone to R{piece} ")
        found.push(Question { topic: :unmatched, fact })
      }
      :maybe_unmatched => unsure.push(rough_tag(piece))
      :cut(it) => if about_yield(parcel, piece, it) is some(question) { found.push(question) }
      :awaiting(_) | :in_lot(_) | :handed_back => {}
    }
  }

  if not unsure.is_empty() {
    fact = "I can't yet tell whether a stone came back from {listed(unsure, "or")}."
    found.push(Question { topic: :maybe_unmatched, fact })
  }

  found
}

fn about_yield(parcel: Parcel, piece: Int, it: Yield) -> Question? {
  proved require it.source == :piece
  claim (result?.topic == :low_yield) == is_final_and_low(it)
  claim if result is some(question) { question.topic is :low_yield | :high_yield }
  claim if result is some(question) { question.fact.starts_with("R{piece} ") }

  topic = try it.topic()
  stones = listed(parcel.stones_from(piece).map(polished_tag), "and")
  share = share_text(it.outcome, parcel.rough[piece].handed_back else 0)
  Question { topic, fact: "{piece_name(parcel, piece)} came back as {stones}, at {share}." }
}

fn share_text(outcome: Outcome, handed_back: Int) -> Text {
  "{percent_text(outcome.tenths)} of {if handed_back == 0 { "its" } else { "the remaining" }} weight"
}

fn about_lot(parcel: Parcel, ranking: Ranking, lot: Int) -> List<Question> {
  require parcel.lots.has(lot)
  claim every question in result {
    question.topic != :low_yield and is_fair_to_lots(parcel, ranking, question)
  }

  claim every question in result { misses_only_kept_rough(parcel, question) }

  (pieces, stones) = (counted_pieces(parcel, lot), parcel.lots[lot].stones())
  handed_back = weight_handed_back(parcel, pieces)
  sent = "{listed(pieces.map(rough_tag), "and")}, {carats(weight_out(parcel, pieces))} in all"
  out = with_handed_back(sent, handed_back)
  came_back = "{lot_tag(lot)} ({out}) came back as {listed(stones.map(polished_tag), "and")}"
  aside = not_counting(uncounted_pieces(parcel, lot))

  var found = List<Question>()
  if is_short_of_stones(parcel, lot) {
    counts = "{stones.size.with_noun("stone", "stones")} so far from {pieces.size} pieces"
    found.push(Question { topic: :few_stones, fact: "{came_back}, which is {counts}{aside}." })
  }

  its_yield = lot_yield(parcel, ranking, lot)
  if its_yield.topic() is some(topic) {
    fact = "{came_back}, at {share_text(its_yield.outcome, handed_back)}{aside}."
    found.push(Question { topic, fact })
  }

  recolored = stones.filter(number => {
    gem = parcel.polished[number]
    gem.origin is none and not pieces.any(piece => {
      parcel.rough[piece].color == gem.stone.color and is_possible_in_lot(parcel, number, piece)
    })
  })

  if not recolored.is_empty() {
    names = listed(recolored.map(number => stone_name(parcel, number)), "and")
    (differ, it) = if recolored.size == 1 { ("differs", "it") } else { ("each differ", "them") }
    fact =
      "{came_back}{aside}. {names} {differ} in color from every piece that could have given {it}."
    found.push(Question { topic: :new_color, fact })
  }

  found
}

fn about_stone(parcel: Parcel, ranking: Ranking, number: Int) -> Question? {
  gem = parcel.polished[number]
  name = stone_name(parcel, number)
  if gem.origin is some(piece) {
    if parcel.rough[piece].color == gem.stone.color { return none }
    return Question { topic: :new_color, fact: "{piece_name(parcel, piece)} came back as {name}." }
  }

  finding = try ranking.findings.get(number)
  if not finding.is_weighed_fully { return none }
  match finding.verdict {
    :likely(_) => none
    :unexplained => Question { topic: :no_origin, fact: "I can't find the rough piece for {name}." }
    :uncertain(origins) => {
      Question { topic: :which_piece, fact: "{name} could be from {origins_text(origins)}." }
    }
  }
}

// Stones that weren't weighed together have no dependable short list, so none is put to the cutter.
fn about_crowd(ranking: Ranking) -> List<Question> {
  crowd = ranking.findings.keys().filter(number => not ranking.findings[number].is_weighed_fully)
  if crowd.is_empty() { return [] }
  names = listed(crowd.sorted().map(polished_tag), "and")
  [Question { topic: :crowded, fact: "I haven't yet placed {names}." }]
}

pub fn origins_text(origins: [Int?]) -> Text {
  claim every origin in origins {
    result.contains(if origin is some(piece) { "R{piece}" } else { "a piece that isn't listed" })
  }

  var names = origins.filter_map(origin => origin).sorted().map(rough_tag)
  if origins.has(none) { names.push("a piece that isn't listed") }
  listed(names, "or")
}

fn piece_name(parcel: Parcel, piece: Int) -> Text {
  rough = parcel.rough[piece]
  "{rough_tag(piece)} ({with_handed_back(rough.summary(), rough.handed_back else 0)})"
}

fn stone_name(parcel: Parcel, number: Int) -> Text {
  "{polished_tag(number)} ({parcel.polished[number].stone.summary()})"
}
