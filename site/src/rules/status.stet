// The badges that say where a stone, a piece or a lot stands.
import ./account { Fate }
import ./confirmed_yield { Yield }
import ./lot { lot_tag }
import ./parcel { Parcel, polished_tag, rough_tag }
import ./ranking { Finding, Ranking }
import ./verdict { names }
import ./yields { percent_text }

pub type Tone = confirmed | likely | uncertain | quiet

pub data Status { tone: Tone, text: Text }

pub fn stone_status(parcel: Parcel, ranking: Ranking, number: Int) -> Status {
  spec origin = parcel.polished.get(number)?.origin
  spec is_placed = origin is not none or parcel.lot_of_stone(number) is not none
  spec verdict = ranking.findings.get(number)?.verdict
  claim (result.tone == :confirmed) == is_placed

  // A stone in a lot names a piece only if the digger has confirmed it.
  claim if origin is some(piece) { result.text == "From R{piece}" }
  claim if origin is none and parcel.lot_of_stone(number) is some(lot) {
    result.text == "From L{lot}"
  }

  claim (result == Status { tone: :uncertain, text: "Uncertain" })
    == (not is_placed and verdict is some(:uncertain(_)))
  claim if result.tone == :likely {
    verdict is some(:likely(piece)) and result.text == "Likely R{piece}"
  }

  if parcel.polished.get(number)?.origin is some(piece) {
    return Status { tone: :confirmed, text: "From {rough_tag(piece)}" }
  }

  if parcel.lot_of_stone(number) is some(lot) {
    return Status { tone: :confirmed, text: "From {lot_tag(lot)}" }
  }

  match ranking.findings.get(number)?.verdict else :unexplained {
    :likely(piece) => Status { tone: :likely, text: "Likely {rough_tag(piece)}" }
    :uncertain(_) => Status { tone: :uncertain, text: "Uncertain" }
    :unexplained => Status { tone: :quiet, text: "No origin found" }
  }
}

// How one piece stands as the origin of the stone that the finding is about.
pub fn lead_status(finding: Finding, piece: Int) -> Status {
  claim (result.tone == :likely) == (finding.verdict == :likely(piece))
  claim (result == Status { tone: :uncertain, text: "Uncertain" })
    == (finding.verdict is :uncertain(_) and names(finding.verdict, piece))

  if not finding.front_runners().has(piece) { return Status { tone: :quiet, text: "Less likely" } }
  if finding.verdict is :likely(_) { return Status { tone: :likely, text: "Likely" } }
  Status { tone: :uncertain, text: "Uncertain" }
}

pub fn yield_status(it: Yield) -> Status {
  figure = percent_text(it.outcome.tenths)
  Status { tone: :confirmed, text: if it.is_so_far { "{figure} so far" } else { "{figure} yield" } }
}

pub fn piece_status(fate: Fate) -> Status {
  match fate {
    :cut(it) => yield_status(it)
    :awaiting(stones) if not stones.is_empty() => {
      Status { tone: :likely, text: "Likely {stones.map(polished_tag).join(" + ")}" }
    }
    :awaiting(_) | :maybe_unmatched => Status { tone: :uncertain, text: "Uncertain" }
    :unmatched => Status { tone: :quiet, text: "No stone matched" }
    :in_lot(lot) => Status { tone: :confirmed, text: "In {lot_tag(lot)}" }
    :handed_back => Status { tone: :confirmed, text: "Handed back" }
  }
}
