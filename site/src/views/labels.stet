// The badge for where a stone or a piece stands, which several views share.
import ../rules/status { Status }

pub view StatusBadge(status: Status) {
  <span class="verdict" data-tone={status.tone.name}>{status.text}</span>
}
