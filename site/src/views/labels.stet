// The small labels that several views share.
import ../rules/measures { carats }
import ../rules/status { Status }

pub view StatusBadge(status: Status) {
  <span class="verdict" data-tone={status.tone.name}>{status.text}</span>
}

// Goes under a weight that was sent.
pub view HandedBack(weight: Int) {
  if weight > 0 {
    <small class="handed-back"><WithWeights text="{carats(weight)} handed back"/></small>
  }
}

// Text in which no line breaks between a weight and its "ct".
pub view WithWeights(text: Str) {
  parts = text.split_text(" ct").list()

  for at, part in parts[..parts.size - 1] key at {
    start = part.bytes.find_last_where(byte => byte is ' ' | '(').map(it => it + 1) else 0
    {part[..start]}<span class="carats">"{part[start..]} ct"</span>
  }
  {parts[parts.size - 1]}
}
