// The small labels that several views share.
import ../rules/measures { carats }
import ../rules/status { Status }

pub view StatusBadge(status: Status) {
  <span class="verdict" data-tone={status.tone.name}>{status.text}</span>
}

// Goes under a weight that was sent.
pub view HandedBack(weight: Int) {
  if weight > 0 {
    <small class="handed-back">"{carats(weight)} handed back"</small>
  }
}
