// The wording of the fact that each question starts with. What's then asked is in wording.stet, and
// which questions are due is in questions.stet.
import ./counting { counted_pieces, not_counting, uncounted_pieces }
import ./doubt { Outcome }
import ./lot { lot_tag }
import ./measures { carats }
import ./parcel { Parcel, polished_tag, rough_tag }
import ./weights { weight_handed_back, weight_out }
import ./wording { listed, with_handed_back }
import ./yields { percent_text }

pub fn unmatched(parcel: Parcel, piece: Int) -> Text {
  "I haven't matched a polished stone to {piece_name(parcel, piece)}."
}

pub fn maybe_unmatched(pieces: [Int]) -> Text {
  "I can't yet tell whether a stone came back from {listed(pieces.map(rough_tag), "or")}."
}

pub fn piece_yield(parcel: Parcel, piece: Int, outcome: Outcome) -> Text {
  stones = listed(parcel.stones_from(piece).map(polished_tag), "and")
  share = share_text(outcome, parcel.rough[piece].handed_back else 0)
  "{piece_name(parcel, piece)} came back as {stones}, at {share}."
}

pub fn new_color(parcel: Parcel, number: Int, piece: Int) -> Text {
  "{piece_name(parcel, piece)} came back as {stone_name(parcel, number)}."
}

pub fn no_origin(parcel: Parcel, number: Int) -> Text {
  "I can't find the rough piece for {stone_name(parcel, number)}."
}

pub fn which_piece(parcel: Parcel, number: Int, origins: [Int?]) -> Text {
  "{stone_name(parcel, number)} could be from {origins_text(origins)}."
}

pub fn crowded(stones: [Int]) -> Text {
  "I haven't yet placed {listed(stones.map(polished_tag), "and")}."
}

// The parts that all of a lot's facts are made of. The pieces and weights are those that it counts.
pub type OfLot {
  opening: Text,
  not_counting: Text,
  piece_count: Int,
  stone_count: Int,
  handed_back: Int,
}

pub fn of_lot(parcel: Parcel, lot: Int) -> OfLot {
  (pieces, stones) = (counted_pieces(parcel, lot), parcel.lots[lot].stones())
  handed_back = weight_handed_back(parcel, pieces)
  sent = "{listed(pieces.map(rough_tag), "and")}, {carats(weight_out(parcel, pieces))} in all"
  out = with_handed_back(sent, handed_back)
  OfLot {
    opening: "{lot_tag(lot)} ({out}) came back as {listed(stones.map(polished_tag), "and")}",
    not_counting: not_counting(uncounted_pieces(parcel, lot)),
    piece_count: pieces.size,
    stone_count: stones.size,
    handed_back,
  }
}

pub fn OfLot.few_stones(self) -> Text {
  counts = "{@stone_count.with_noun("stone", "stones")} so far from {@piece_count} pieces"
  "{@opening}, which is {counts}{@not_counting}."
}

pub fn OfLot.lot_yield(self, outcome: Outcome) -> Text {
  "{@opening}, at {share_text(outcome, @handed_back)}{@not_counting}."
}

pub fn OfLot.new_colors(self, parcel: Parcel, stones: [Int]) -> Text {
  names = listed(stones.map(number => stone_name(parcel, number)), "and")
  (differ, it) = if stones.size == 1 { ("differs", "it") } else { ("each differ", "them") }
  "{@opening}{@not_counting}. {names} {differ} in color from every piece that could have given {it}."
}

pub fn origins_text(origins: [Int?]) -> Text {
  claim every origin in origins {
    result.contains(if origin is some(piece) { "R{piece}" } else { "a piece that isn't listed" })
  }

  var names = origins.filter_map(origin => origin).sorted().map(rough_tag)
  if origins.has(none) { names.push("a piece that isn't listed") }
  listed(names, "or")
}

fn share_text(outcome: Outcome, handed_back: Int) -> Text {
  "{percent_text(outcome.tenths)} of {if handed_back == 0 { "its" } else { "the remaining" }} weight"
}

fn piece_name(parcel: Parcel, piece: Int) -> Text {
  rough = parcel.rough[piece]
  "{rough_tag(piece)} ({with_handed_back(rough.summary(), rough.handed_back else 0)})"
}

fn stone_name(parcel: Parcel, number: Int) -> Text {
  "{polished_tag(number)} ({parcel.polished[number].stone.summary()})"
}
