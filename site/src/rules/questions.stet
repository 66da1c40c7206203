// Which questions to take back to the cutter. Each states a fact from the lists, and then asks. The
// words are in facts.stet and wording.stet.
import ./account { fate, may_rise }
import ./confirmed_yield { Yield, is_final_and_low }
import ./counting { may_be_cut }
import ./facts
import ./lot_account {
  has_fewer_stones, is_lot_so_far, is_short_of_stones, lot_yield, recolored_stones,
}
import ./origin { could_give }
import ./parcel { Parcel }
import ./ranking { Ranking }
import ./wording { Topic }

pub data Question { topic: Topic, fact: Text }

pub fn Question.text(self) -> Text {
  claim result.ends_with(@topic.ask)

  "{@fact} {@topic.ask}"
}

// A low yield is only raised for a piece that has no other stone in the running, and waits for no
// stray.
spec fn is_fair(parcel: Parcel, ranking: Ranking, question: Question) -> Bool {
  question.topic != :low_yield or any piece, _ in parcel.rough {
    question.fact.starts_with("R{piece} ")
      and parcel.confirmed_weight(piece) > 0
      and parcel.lot_of_piece(piece) is none
      and not may_rise(parcel, ranking, piece)
  }
}

// A lot's yield, low or high, is only raised once it's final.
spec fn is_fair_to_lots(parcel: Parcel, ranking: Ranking, question: Question) -> Bool {
  (question.topic is not :low_lot | :high_lot) or any lot, _ in parcel.lots {
    question.fact.starts_with("L{lot} ") and not is_lot_so_far(parcel, ranking, lot)
  }
}

// A stone is only missed from rough that the cutter still had.
spec fn misses_only_kept_rough(parcel: Parcel, question: Question) -> Bool {
  match question.topic {
    :unmatched => any piece, rough in parcel.rough {
      question.fact.starts_with("I haven't matched a polished stone to R{piece} ")
        and rough.net_weight() > 0
    }
    :few_stones => any lot, _ in parcel.lots {
      question.fact.starts_with("L{lot} ") and has_fewer_stones(parcel, lot)
    }
    else => true
  }
}

// The cutter kept some of the piece, and no stone that came back in its lot can be from it.
spec fn is_missing_from_lot(parcel: Parcel, piece: Int) -> Bool {
  parcel.lot_of_piece(piece) is some(lot)
    and parcel.rough[piece].net_weight() > 0
    and every number, gem in parcel.polished {
      parcel.lot_of_stone(number) != lot or not could_give(parcel.rough[piece], gem.stone)
    }
}

proof fn gave_nothing(parcel: Parcel, piece: Int) {
  require parcel.rough.has(piece)
  claim if is_missing_from_lot(parcel, piece) {
    not may_be_cut(parcel, piece) and not parcel.polished.is_empty()
  }

  if is_missing_from_lot(parcel, piece) and parcel.lot_of_piece(piece) is some(lot) {
    prove parcel.lots[lot].is_possible(parcel.rough, parcel.polished)
    prove parcel.polished.has(parcel.lots[lot].stones()[0])

    // A stone that's confirmed from the piece would be in its lot, and possible from it.
    prove every number, gem in parcel.polished { gem.origin != piece }
    prove parcel.confirmed_weight(piece) == 0
  }
}

spec fn asks_after(asked: [Question], piece: Int) -> Bool {
  any question in asked {
    question.fact.starts_with("I haven't matched a polished stone to R{piece} ")
  }
}

pub fn questions(parcel: Parcel, ranking: Ranking) -> List<Question> {
  claim every question in result { is_fair(parcel, ranking, question) }
  claim every question in result { is_fair_to_lots(parcel, ranking, question) }
  claim every question in result { misses_only_kept_rough(parcel, question) }
  claim every piece, _ in parcel.rough {
    if is_missing_from_lot(parcel, piece) { asks_after(result, piece) }
  }

  prove every piece, _ in parcel.rough {
    if is_missing_from_lot(parcel, piece) { not parcel.polished.is_empty() }
  } by {
    gave_nothing(parcel, piece)
  }

  // Nothing is missing while the whole parcel is still with the cutter.
  if parcel.polished.is_empty() { return [] }

  about_stones = parcel.polished.keys().filter_map(number => about_stone(parcel, ranking, number))
  about_lots = parcel.lots.keys().flat_map(lot => about_lot(parcel, ranking, lot))
  all = about_pieces(parcel, ranking) + about_lots + about_stones + about_crowd(ranking)
  all.sorted_by(question => Int(question.topic))
}

fn about_pieces(parcel: Parcel, ranking: Ranking) -> List<Question> {
  claim every question in result { is_fair(parcel, ranking, question) }
  claim every question in result { question.topic is not :low_lot | :high_lot }
  claim every question in result { misses_only_kept_rough(parcel, question) }
  claim every piece, _ in parcel.rough {
    if is_missing_from_lot(parcel, piece) { asks_after(result, piece) }
  }

  var found = List<Question>(), unsure = List<Int>()
  for piece, _ in parcel.rough {
    invariant every question in found { misses_only_kept_rough(parcel, question) }
    invariant every other, _ in parcel.rough {
      if not _rest.has(other) and is_missing_from_lot(parcel, other) { asks_after(found, other) }
    }

    proof gave_nothing(parcel, piece)
    match fate(parcel, ranking, piece) {
      :unmatched => {
        fact = facts.unmatched(parcel, piece)
        prove fact.starts_with("I haven't matched a polished stone to R{piece} ")
        found.push(Question { topic: :unmatched, fact })
      }
      :maybe_unmatched => unsure.push(piece)
      :cut(it) => if about_yield(parcel, piece, it) is some(question) { found.push(question) }
      :awaiting(_) | :in_lot(_) | :handed_back => {}
    }
  }

  if not unsure.is_empty() {
    found.push(Question { topic: :maybe_unmatched, fact: facts.maybe_unmatched(unsure) })
  }

  found
}

fn about_yield(parcel: Parcel, piece: Int, it: Yield) -> Question? {
  proved require it.source == :piece
  claim (result?.topic == :low_yield) == is_final_and_low(it)
  claim if result is some(question) { question.topic is :low_yield | :high_yield }
  claim if result is some(question) { question.fact.starts_with("R{piece} ") }

  Question { topic: try it.topic(), fact: facts.piece_yield(parcel, piece, it.outcome) }
}

fn about_lot(parcel: Parcel, ranking: Ranking, lot: Int) -> List<Question> {
  require parcel.lots.has(lot)
  claim every question in result {
    question.topic != :low_yield and is_fair_to_lots(parcel, ranking, question)
  }

  claim every question in result { misses_only_kept_rough(parcel, question) }

  its_facts = facts.of_lot(parcel, lot)
  var found = List<Question>()
  if is_short_of_stones(parcel, lot) {
    found.push(Question { topic: :few_stones, fact: its_facts.few_stones() })
  }

  its_yield = lot_yield(parcel, ranking, lot)
  if its_yield.topic() is some(topic) {
    found.push(Question { topic, fact: its_facts.lot_yield(its_yield.outcome) })
  }

  recolored = recolored_stones(parcel, lot)
  if not recolored.is_empty() {
    found.push(Question { topic: :new_color, fact: its_facts.new_colors(parcel, recolored) })
  }

  found
}

fn about_stone(parcel: Parcel, ranking: Ranking, number: Int) -> Question? {
  gem = parcel.polished[number]
  if gem.origin is some(piece) {
    if parcel.rough[piece].color == gem.stone.color { return none }
    return Question { topic: :new_color, fact: facts.new_color(parcel, number, piece) }
  }

  finding = try ranking.findings.get(number)
  if not finding.is_weighed_fully { return none }
  match finding.verdict {
    :likely(_) => none
    :unexplained => Question { topic: :no_origin, fact: facts.no_origin(parcel, number) }
    :uncertain(origins) => {
      Question { topic: :which_piece, fact: facts.which_piece(parcel, number, origins) }
    }
  }
}

// Stones that weren't weighed together have no dependable short list, so none is put to the cutter.
fn about_crowd(ranking: Ranking) -> List<Question> {
  crowd = ranking.findings.keys().filter(number => not ranking.findings[number].is_weighed_fully)
  if crowd.is_empty() { return [] }
  [Question { topic: :crowded, fact: facts.crowded(crowd.sorted()) }]
}
