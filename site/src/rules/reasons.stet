// Says why a piece is, or isn't, a good origin for a stone.
import ./doubt { color_match, is_cramped, is_snug }
import ./lot { lot_tag }
import ./measures { carats }
import ./parcel { Parcel, polished_tag }
import ./ranking { Lead, Ranking }
import ./standing { Standing }
import ./stone { Stone }
import ./wording { listed }

pub fn reasons_for(parcel: Parcel, number: Int, lead: Lead) -> List<Text> {
  (piece, stone) = (parcel.rough[lead.piece], parcel.polished[number].stone)
  [color_reason(piece, stone), size_reason(piece, stone)].list()
    + sawing_reasons(parcel, stone, lead)
}

fn color_reason(piece: Stone, stone: Stone) -> Text {
  if piece.color == stone.color { return "Same color" }
  is_geuda = piece.color == :milky and (piece.kind == :corundum or stone.kind == :corundum)
  if is_geuda { return "Milky rough can turn {stone.color.name} with heat" }
  "The rough was {piece.color.name}, a nearby color"
}

fn size_reason(piece: Stone, stone: Stone) -> Text {
  if piece.size is none or stone.size is none { return "Sizes weren't compared" }
  if is_snug(piece, stone) { "Fits only if a measurement is a little off" } else { "Fits inside" }
}

fn sawing_reasons(parcel: Parcel, stone: Stone, lead: Lead) -> List<Text> {
  halves = parcel.stones_from(lead.piece) + lead.partners.filter_map(partner => partner)
  first = halves.first() else return []
  names = listed(halves.map(polished_tag), "or")
  var reasons = [
    if lead.partners.has(none) and parcel.confirmed_weight(lead.piece) == 0 {
      "Cut whole, or sawn in two with {names}"
    } else {
      "Sawn in two, with {names}"
    },
  ].list()
  if is_cramped(parcel.rough[lead.piece], stone, parcel.polished[first].stone) {
    reasons.push("A tight fit beside {polished_tag(first)}")
  }

  reasons
}

// A piece can suit a stone well and still rank low, because another stone needs it.
pub fn rival_reason(ranking: Ranking, number: Int, piece: Int) -> Text? {
  if ranking.findings[number].front_runners().has(piece) { return none }
  rivals = ranking.likely_stones(piece)
  if rivals.is_empty() { return none }
  "It more likely gave {listed(rivals.map(polished_tag), "and")}, without this stone"
}

// The other stones that a lead's yield includes.
pub fn counted_with(parcel: Parcel, lead: Lead) -> List<Int> {
  parcel.stones_from(lead.piece) + lead.partners[..1].filter_map(partner => partner)
}

// Why a piece isn't ranked. It's none for one that is, and inside a lot if nothing's against it.
pub fn reason_against(piece: Stone, standing: Standing) -> Text? {
  match standing {
    :open | :same_lot => none
    :far_color => "Its color is very different."
    :third_stone => "It has already given two stones or more."
    :turned_down => "You said it isn't this one."
    :across_lot(lot) => "It's in {lot_tag(lot)}, and this stone isn't."
    :no_room(left) if piece.handed_back is not none =>
      "Only {carats(left)} of it is left after its confirmed stones and what was handed back."
    :no_room(left) => "Only {carats(left)} of it is left after its confirmed stones."
    :gave_other_kind => "It has already given a different kind of gem."
    :impossible(_) if piece.is_handed_back_whole() => "It was handed back uncut."
    :impossible(:other_kind) => "It's a different kind of gem."
    :impossible(:too_heavy) if piece.handed_back is not none =>
      "Only {carats(piece.net_weight())} of it is left after what was handed back."
    :impossible(:too_heavy) => "It weighed less than this stone."
    :impossible(:too_large) => "This stone wouldn't fit inside {piece.size?.text() else "it"}."
  }
}
