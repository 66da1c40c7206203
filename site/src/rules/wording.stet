// What the cutter is asked about something that's missing or small. The sentences are fixed, so
// that the claims below can hold them to being neutral.

pub table Topic   | heading: Str            | ask: Str {
  unmatched       | "No stone matched"      | "Is it still being worked on, was it set aside, or did it break up in cutting?"
  maybe_unmatched | "Not yet accounted for" | "Is anything still being worked on, or set aside?"
  no_origin       | "No origin found"       | "Do you remember which piece it was cut from, in case my list has a mistake?"
  which_piece     | "More than one answer"  | "Do you remember which piece it was cut from?"
  crowded         | "Many stones alike"     | "Do you remember which pieces any of them were cut from?"
  low_yield       | "Smaller than usual"    | "Cracks, inclusions or cutting for the best color often cost this much. What did you find inside it?"
  high_yield      | "Larger than usual"     | "That would be a very good result. Could we check that I have the right pair?"
  new_color       | "A change of color"     | "Cutting can bring out a different color, and so can heat. Do you know which it was?"
}

pub const about_yields = "A yield shows how much weight came back, and can't show why the rest didn't. A low one isn't proof that anyone did wrong: cracks, inclusions and an awkward shape all cost weight."

pub fn is_accusing(text: Str) -> Bool {
  text.contains("theft")
    or text.contains("thief")
    or text.contains("steal")
    or text.contains("stole")
    or text.contains("cheat")
    or text.contains("fraud")
    or text.contains("suspic")
    or text.contains("dishonest")
    or text.contains("swap")
}

claim every topic: Topic { topic.ask.ends_with("?") }

claim every topic: Topic {
  not is_accusing(topic.heading) and not is_accusing(topic.ask)
}

claim Topic.low_yield.ask.starts_with("Cracks, inclusions")

// Joins names as in "R1, R2 or R3".
pub fn listed(names: [Text], conjunction: Str) -> Text {
  if names.size < 2 { return names.join("") }
  "{names[..names.size - 1].join(", ")} {conjunction} {names[names.size - 1]}"
}

expect listed(["R1"], "or") == "R1"
expect listed(["R1", "R2", "R3"], "or") == "R1, R2 or R3"
