// Whoever changes these should read them as the cutter would.
test "the cutter is asked just these things" {
  expect Topic.all.map(topic => "{topic.heading}: {topic.ask}") == [
    "No stone matched: Is it still being worked on, was it set aside, or did it break up in cutting?",
    "Not yet accounted for: Is anything still being worked on, or set aside?",
    "Fewer stones than pieces: Is any piece still being worked on, was any set aside, or did any break up in cutting?",
    "No origin found: Do you remember which piece it was cut from, in case my list has a mistake?",
    "More than one answer: Do you remember which piece it was cut from?",
    "Many stones alike: Do you remember which pieces any of them were cut from?",
    "Smaller than usual: Cracks, inclusions or cutting for the best color often cost this much. What did you find inside it?",
    "Smaller than usual: Cracks, inclusions or cutting for the best color often cost this much. What did you find inside them?",
    "Larger than usual: That would be a very good result. Could we check that I have the right pair?",
    "Larger than usual: That would be a very good result. Could we check that I have the right pieces and stones?",
    "A change of color: Cutting can bring out a different color, and so can heat. Do you know which it was?",
  ]
}

expect about_yields
  == "A yield shows how much weight came back, and can't show why the rest didn't. A low one isn't proof that anyone did wrong: cracks, inclusions and an awkward shape all cost weight."
