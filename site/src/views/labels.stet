// The short words for where a stone or a piece stands, which several views share.
import ../rules/account { Fate }
import ../rules/parcel { Parcel, polished_tag, rough_tag }
import ../rules/ranking { Ranking }
import ../rules/yields { percent_text }

pub type Tone = confirmed | likely | uncertain | quiet

pub data Status { tone: Tone, text: Text }

pub fn stone_status(parcel: Parcel, ranking: Ranking, number: Int) -> Status {
  if parcel.polished.get(number)?.origin is some(piece) {
    return Status { tone: :confirmed, text: "From {rough_tag(piece)}" }
  }

  match ranking.findings.get(number)?.verdict else :unexplained {
    :likely(piece) => Status { tone: :likely, text: "Likely {rough_tag(piece)}" }
    :uncertain(_) => Status { tone: :uncertain, text: "Uncertain" }
    :unexplained => Status { tone: :quiet, text: "No origin found" }
  }
}

pub fn piece_status(fate: Fate) -> Status {
  match fate {
    :cut(it) => Status { tone: :confirmed, text: "{percent_text(it.tenths)} yield" }
    :cut_so_far(it) => Status { tone: :confirmed, text: "{percent_text(it.tenths)} so far" }
    :awaiting(stones) if not stones.is_empty() => {
      Status { tone: :likely, text: "Likely {stones.map(polished_tag).join(" + ")}" }
    }
    :awaiting(_) | :maybe_unmatched => Status { tone: :uncertain, text: "Uncertain" }
    :unmatched => Status { tone: :quiet, text: "No stone matched" }
  }
}

pub view StatusBadge(status: Status) {
  <span class="verdict" data-tone={status.tone.name}>{status.text}</span>
}
