// A yield as a figure, and as a mark on a bar that shows the usual range.
import ../rules/account { Fate }
import ../rules/doubt { Outcome }
import ../rules/status { gauge_remark, yield_note }
import ../rules/yields { percent_text }

pub view YieldBar(outcome: Outcome) {
  <span class="yield-bar" aria-hidden="true">
    <span
      class="usual"
      style.left="{outcome.band.low}%"
      style.width="{outcome.band.high - outcome.band.low}%"
    ></span>
    <span class="mark" style.left="{F64(outcome.tenths) / 10.0}%"></span>
  </span>
}

pub view YieldGauge(outcome: Outcome, caption: Str, remark: Str) {
  <div class="gauge">
    <p class="figure"><b>{percent_text(outcome.tenths)}</b> " {caption}"</p>
    <YieldBar outcome={outcome}/>
    <small>{remark}</small>
  </div>
}

// The yield of a piece's confirmed stones, if it has any.
pub view ConfirmedYield(fate: Fate, caption: Str) {
  (some(outcome), some(remark)) = (fate.outcome(), gauge_remark(fate)) else return

  <YieldGauge outcome={outcome} caption={caption} remark={remark}/>
  if yield_note(fate) is some(note) { <p class="note">{note}</p> }
}
