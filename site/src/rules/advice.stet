// The sentence at the top of a stone's or a piece's panel, which says what to do next.
import ./account { Fate }
import ./facts { origins_text }
import ./lot { lot_tag }
import ./parcel { rough_tag }
import ./ranking { Finding }

pub fn stone_advice(finding: Finding) -> Text {
  // A tie is put as a tie, with all of its origins.
  claim if finding.is_weighed_fully and finding.verdict is :uncertain(origins) {
    result.starts_with("It could equally be from {origins_text(origins)}. ")
  }

  match finding.verdict {
    _ if not finding.is_weighed_fully => "Too many similar stones are waiting for the page to weigh them all together, so these are ranked by this stone's own fit, and a sawn pair may be missed. Confirm the ones you know, and the rest will be compared as a whole."
    :likely(piece) => "Looking at the whole parcel, {rough_tag(piece)} fits best. Confirm it if that agrees with what you remember."
    :uncertain(origins) => "It could equally be from {origins_text(origins)}. The numbers can't decide, so go by what you remember, or ask the cutter."
    :unexplained if finding.leads.is_empty() => "No rough piece on your list looks like its origin. Check both lists for a slip, or ask the cutter."
    :unexplained => "It could be from a piece below, but the parcel makes more sense if it isn't. Check both lists for a slip, or ask the cutter."
  }
}

pub const advice_beside_lot = "No piece outside a lot looks likely to be its origin. Add it to a lot if it's from one of those pieces, or ask the cutter."

pub fn advice_in_lot(lot: Int) -> Text {
  "It's from one of the pieces in {lot_tag(lot)}, and that's enough for a yield. Confirm which only if you know."
}

pub fn piece_advice(fate: Fate) -> Str? {
  match fate {
    :cut(_) | :in_lot(_) => none
    :handed_back => "All of this piece came back uncut, so it has no yield and isn't asked about."
    :awaiting(_) => "A stone seems to have come back from this piece. Open one to confirm it."
    :maybe_unmatched => "The numbers can't tell whether a stone came back from this piece."
    :unmatched =>
      "No polished stone looks likely to be from this piece. It may still be with the cutter."
  }
}
