// What the page says beside a yield.
import ./confirmed_yield { Yield, is_final_and_low }
import ./doubt { Outcome, is_below_range }
import ./parcel { polished_tag }
import ./wording { about_yields, listed }
import ./yields { Level }

// Says what a confirmed yield doesn't: that it may not be final, or that a low one proves nothing.
pub fn yield_note(it: Yield) -> Text? {
  claim if is_final_and_low(it) { result == about_yields }
  claim if it.is_so_far {
    result is some(note) and note.ends_with("its yield could rise.")
  }

  if it.is_so_far { return "{it.source.why_open}, so its yield could rise." }
  if it.outcome.is_low() { about_yields } else { none }
}

// Names the strays that a low yield waits for.
pub fn waiting_note(it: Yield) -> Text? {
  claim (result is not none) == (it.is_so_far and not it.strays.is_empty())
  claim if result is some(note) {
    every number in it.strays { note.contains("P{number}") }
  }

  if it.strays.is_empty() { return none }
  "Waiting for {listed(it.strays.map(polished_tag), "and")} to be confirmed or turned down"
}

// How a yield compares with the usual range, for the report.
pub fn yield_remark(it: Yield) -> Str {
  // Only a yield that's final is called low, and a final one that's low always is.
  claim (result == Level.low.label) == is_final_and_low(it)

  it.level()?.label else "It could still rise"
}

// The same for the gauge in a piece's panel, or on a lot's card.
pub fn gauge_remark(it: Yield) -> Text {
  claim result.starts_with(Level.low.label) == is_final_and_low(it)
  claim if it.source == :lot and it.is_so_far {
    result == "The usual range is {it.outcome.band.text()}"
  }

  if it.is_so_far and (it.outcome.is_low() or not it.source.is_gauged_early) {
    return "The usual range is {it.outcome.band.text()}"
  }

  against_range(it.outcome)
}

pub fn against_range(outcome: Outcome) -> Text {
  claim result.starts_with(Level.low.label) == is_below_range(outcome)

  level = outcome.band.level(outcome.tenths)
  text = "{level.label} of {outcome.band.text()}"

  // The levels' labels differ from their first letter.
  prove text[0] == level.label[0]
  text
}
