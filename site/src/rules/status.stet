// What the page says about where a stone or a piece stands, in a badge or in a sentence.
import ./account { Fate, fate, may_rise, totals }
import ./cluster { is_waiting }
import ./confirmed_yield { Yield, is_final_and_low }
import ./doubt { Outcome, is_below_range }
import ./lot { lot_tag }
import ./lot_account { is_lot_so_far, lot_yield, may_join }
import ./parcel { Parcel, polished_tag, rough_tag }
import ./questions { origins_text }
import ./ranking { Finding, Ranking, rank }
import ./standing { has_room_for }
import ./verdict { names }
import ./wording { about_yields, listed }
import ./yields { Level, percent_text, yield_of }

pub type Tone = confirmed | likely | uncertain | quiet

pub data Status { tone: Tone, text: Text }

pub fn stone_status(parcel: Parcel, ranking: Ranking, number: Int) -> Status {
  spec origin = parcel.polished.get(number)?.origin
  spec is_placed = origin is not none or parcel.lot_of_stone(number) is not none
  spec verdict = ranking.findings.get(number)?.verdict
  claim (result.tone == :confirmed) == is_placed

  // A stone in a lot names a piece only if the digger has confirmed it.
  claim if origin is some(piece) { result.text == "From R{piece}" }
  claim if origin is none and parcel.lot_of_stone(number) is some(lot) {
    result.text == "From L{lot}"
  }

  claim (result == Status { tone: :uncertain, text: "Uncertain" })
    == (not is_placed and verdict is some(:uncertain(_)))
  claim if result.tone == :likely {
    verdict is some(:likely(piece)) and result.text == "Likely R{piece}"
  }

  if parcel.polished.get(number)?.origin is some(piece) {
    return Status { tone: :confirmed, text: "From {rough_tag(piece)}" }
  }

  if parcel.lot_of_stone(number) is some(lot) {
    return Status { tone: :confirmed, text: "From {lot_tag(lot)}" }
  }

  match ranking.findings.get(number)?.verdict else :unexplained {
    :likely(piece) => Status { tone: :likely, text: "Likely {rough_tag(piece)}" }
    :uncertain(_) => Status { tone: :uncertain, text: "Uncertain" }
    :unexplained => Status { tone: :quiet, text: "No origin found" }
  }
}

// How one piece stands as the origin of the stone that the finding is about.
pub fn lead_status(finding: Finding, piece: Int) -> Status {
  claim (result.tone == :likely) == (finding.verdict == :likely(piece))
  claim (result == Status { tone: :uncertain, text: "Uncertain" })
    == (finding.verdict is :uncertain(_) and names(finding.verdict, piece))

  if not finding.front_runners().has(piece) { return Status { tone: :quiet, text: "Less likely" } }
  if finding.verdict is :likely(_) { return Status { tone: :likely, text: "Likely" } }
  Status { tone: :uncertain, text: "Uncertain" }
}

pub fn yield_status(it: Yield) -> Status {
  figure = percent_text(it.outcome.tenths)
  Status { tone: :confirmed, text: if it.is_so_far { "{figure} so far" } else { "{figure} yield" } }
}

pub fn piece_status(fate: Fate) -> Status {
  match fate {
    :cut(it) => yield_status(it)
    :awaiting(stones) if not stones.is_empty() => {
      Status { tone: :likely, text: "Likely {stones.map(polished_tag).join(" + ")}" }
    }
    :awaiting(_) | :maybe_unmatched => Status { tone: :uncertain, text: "Uncertain" }
    :unmatched => Status { tone: :quiet, text: "No stone matched" }
    :in_lot(lot) => Status { tone: :confirmed, text: "In {lot_tag(lot)}" }
    :handed_back => Status { tone: :confirmed, text: "Handed back" }
  }
}

pub fn stone_advice(finding: Finding) -> Text {
  // A tie is put as a tie, with all of its origins.
  claim if finding.is_weighed_fully and finding.verdict is :uncertain(origins) {
    result.starts_with("It could equally be from {origins_text(origins)}. ")
  }

  match finding.verdict {
    _ if not finding.is_weighed_fully => "Too many similar stones are waiting for the page to weigh them all together, so these are ranked by this stone's own fit, and a sawn pair may be missed. Confirm the ones you know, and the rest will be compared as a whole."
    :likely(piece) => "Looking at the whole parcel, {rough_tag(piece)} fits best. Confirm it if that agrees with what you remember."
    :uncertain(origins) => "It could equally be from {origins_text(origins)}. The numbers can't decide, so go by what you remember, or ask the cutter."
    :unexplained if finding.leads.is_empty() => "No rough piece on your list looks like its origin. Check both lists for a slip, or ask the cutter."
    :unexplained => "It could be from a piece below, but the parcel makes more sense if it isn't. Check both lists for a slip, or ask the cutter."
  }
}

pub const advice_beside_lot = "No piece outside a lot looks likely to be its origin. Add it to a lot if it's from one of those pieces, or ask the cutter."

pub fn advice_in_lot(lot: Int) -> Text {
  "It's from one of the pieces in {lot_tag(lot)}, and that's enough for a yield. Confirm which only if you know."
}

pub fn piece_advice(fate: Fate) -> Str? {
  match fate {
    :cut(_) | :in_lot(_) => none
    :handed_back => "All of this piece came back uncut, so it has no yield and isn't asked about."
    :awaiting(_) => "A stone seems to have come back from this piece. Open one to confirm it."
    :maybe_unmatched => "The numbers can't tell whether a stone came back from this piece."
    :unmatched =>
      "No polished stone looks likely to be from this piece. It may still be with the cutter."
  }
}

// Says what a confirmed yield doesn't: that it may not be final, or that a low one proves nothing.
pub fn yield_note(it: Yield) -> Text? {
  claim if is_final_and_low(it) { result == about_yields }
  claim if it.is_so_far {
    result is some(note) and note.ends_with("its yield could rise.")
  }

  if it.is_so_far { return "{it.source.why_open}, so its yield could rise." }
  if it.outcome.is_low() { about_yields } else { none }
}

// Names the strays that a low yield waits for.
pub fn waiting_note(it: Yield) -> Text? {
  claim (result is not none) == (it.is_so_far and not it.strays.is_empty())
  claim if result is some(note) {
    every number in it.strays { note.contains("P{number}") }
  }

  if it.strays.is_empty() { return none }
  "Waiting for {listed(it.strays.map(polished_tag), "and")} to be confirmed or turned down"
}

// How a yield compares with the usual range, for the report.
pub fn yield_remark(it: Yield) -> Str {
  // Only a yield that's final is called low, and a final one that's low always is.
  claim (result == Level.low.label) == is_final_and_low(it)

  it.level()?.label else "It could still rise"
}

// The same for the gauge in a piece's panel, or on a lot's card.
pub fn gauge_remark(it: Yield) -> Text {
  claim result.starts_with(Level.low.label) == is_final_and_low(it)
  claim if it.source == :lot and it.is_so_far {
    result == "The usual range is {it.outcome.band.text()}"
  }

  if it.is_so_far and (it.outcome.is_low() or not it.source.is_gauged_early) {
    return "The usual range is {it.outcome.band.text()}"
  }

  against_range(it.outcome)
}

pub fn against_range(outcome: Outcome) -> Text {
  claim result.starts_with(Level.low.label) == is_below_range(outcome)

  level = outcome.band.level(outcome.tenths)
  text = "{level.label} of {outcome.band.text()}"

  // The levels' labels differ from their first letter.
  prove text[0] == level.label[0]
  text
}

// The cutter isn't held to weight that may be lying on the table. While the page finds no origin
// for a stone that the digger could give to a piece, or hasn't been able to look for one, that
// piece's yield isn't called low.
pub proof fn no_stray_is_overlooked(parcel: Parcel, number: Int, piece: Int) {
  require is_waiting(parcel, number) and has_room_for(parcel, number, piece)
  require not parcel.polished[number].not_from.has(piece)
  claim if rank(parcel) returns ranking {
    if ranking.findings[number].verdict == :unexplained
        or not ranking.findings[number].is_weighed_fully {
      if fate(parcel, ranking, piece) returns its_fate and its_fate is :cut(it) {
        yield_remark(it) != Level.low.label and not gauge_remark(it).starts_with(Level.low.label)
      }
    }
  }
}

// The same holds for a lot that such a stone could be added to.
pub proof fn no_lot_overlooks_a_stray(parcel: Parcel, number: Int, lot: Int) {
  require is_waiting(parcel, number) and parcel.lots.has(lot)
  claim if rank(parcel) returns ranking and may_join(parcel, lot, number) returns true {
    if ranking.findings[number].verdict == :unexplained
        or not ranking.findings[number].is_weighed_fully {
      if lot_yield(parcel, ranking, lot) returns it { yield_remark(it) != Level.low.label }
    }
  }
}

// Nor is a lot called low or high, in the report or on its card, while stones may be missing from
// it.
pub proof fn no_lot_is_judged_too_soon(parcel: Parcel, ranking: Ranking, lot: Int) {
  require parcel.lots.has(lot)
  claim if lot_yield(parcel, ranking, lot) returns it {
    if is_lot_so_far(parcel, ranking, lot) {
      yield_status(it).text.ends_with(" so far")
        and yield_remark(it) == "It could still rise"
        and gauge_remark(it).starts_with("The usual range is ")
    }
  }
}

// The yield of all the confirmed pairs and lots together, if there are any.
pub fn parcel_yield(parcel: Parcel, ranking: Ranking) -> Text? {
  spec is_unsettled = any piece, _ in parcel.rough {
    parcel.lot_of_piece(piece) is none
      and parcel.polished_weight(piece) > 0
      and may_rise(parcel, ranking, piece)
  }

  spec has_unsettled_lot = any lot, _ in parcel.lots { is_lot_so_far(parcel, ranking, lot) }
  claim if result is some(text) {
    text.ends_with(if is_unsettled or has_unsettled_lot { " so far" } else { "%" })
  }

  sums = totals(parcel)
  if sums.paired_out == 0 { return none }
  figure = percent_text(yield_of(sums.paired_polished, sums.paired_out))
  is_partial = parcel.rough.any(
    (piece, _) => fate(parcel, ranking, piece) is :cut(it) and it.is_so_far
  ) or parcel.lots.any((lot, _) => lot_yield(parcel, ranking, lot).is_so_far)
  if is_partial { "{figure} so far" } else { figure }
}
