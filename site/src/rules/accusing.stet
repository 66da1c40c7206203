// Words that the page never uses, in any form or case. No list can tell whether a sentence is fair,
// so the tests also spell out each one that's about the cutter.

const accusing_words = [
  "theft", "thief", "thiev", "steal", "stole", "robbe", "pocketed", "swap", "switched", "cheat",
  "fraud", "swindl", "scam", "dishonest", "suspic", "suspect", "guilt", "blame", "crime", "police",
]

pub fn is_accusing(text: Str) -> Bool {
  lowered = text.lower_ascii()
  accusing_words.any(word => lowered.contains(word))
}

expect ["Theft is possible.", "It was STOLEN", "Thieves", "He swapped it"].all(is_accusing)
expect not is_accusing("What did you find inside it?")
