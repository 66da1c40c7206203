// A yield as a figure, and as a mark on a bar that shows the usual range.
import ../rules/confirmed_yield { Yield }
import ../rules/doubt { Outcome }
import ../rules/remarks { gauge_remark, yield_note }
import ../rules/yields { percent_text }

pub view YieldBar(outcome: Outcome) {
  <span class="yield-bar" aria-hidden="true">
    <span
      class="usual"
      style.left="{outcome.band.low}%"
      style.width="{outcome.band.high - outcome.band.low}%"
    ></span>
    <span class="mark" style.left="{F64(outcome.tenths) / 10.0}%"></span>
  </span>
}

pub view YieldGauge(outcome: Outcome, caption: Str, remark: Str) {
  <div class="gauge">
    <p class="figure"><b>{percent_text(outcome.tenths)}</b> " {caption}"</p>
    <YieldBar outcome={outcome}/>
    <small>{remark}</small>
  </div>
}

// The gauge for a piece or a lot, with its note.
pub view ConfirmedYield(of: Yield, caption: Str) {
  <YieldGauge outcome={of.outcome} caption={caption} remark={gauge_remark(of)}/>
  if yield_note(of) is some(note) { <p class="note">{note}</p> }
}
