// A yield as a figure, and as a mark on a bar that shows the usual range.
import ../rules/account { Fate }
import ../rules/doubt { Outcome }
import ../rules/wording { about_yields }
import ../rules/yields { percent_text }

pub view YieldBar(outcome: Outcome) {
  <span class="yield-bar" aria-hidden="true">
    <span
      class="usual"
      style.left="{outcome.band.low}%"
      style.width="{outcome.band.high - outcome.band.low}%"
    ></span>
    <span class="mark" style.left="{F64(outcome.tenths) / 10.0}%"></span>
  </span>
}

pub view YieldGauge(outcome: Outcome, caption: Str) {
  <div class="gauge">
    <p class="figure"><b>{percent_text(outcome.tenths)}</b> " {caption}"</p>
    <YieldBar outcome={outcome}/>
    <small>"{outcome.band.level(outcome.tenths).label} of {outcome.band.text()}"</small>
  </div>
}

// Says what a confirmed yield doesn't: that it may not be final, or that a low one proves nothing.
pub view YieldNote(fate: Fate) {
  match fate {
    :cut_so_far(_) => <p class="note">
      "Another stone may be from this piece too, so its yield could rise."
    </p>
    :cut(it) if it.band.level(it.tenths) == :low => <p class="note">{about_yields}</p>
    else => {}
  }
}
