// What the cutter is asked about something that's missing or small. The sentences are fixed, so
// that the claims below can hold them to being neutral.
import ./accusing { is_accusing }
import ./measures { carats }

pub table Topic   | heading: Str               | ask: Str {
  unmatched       | "No stone matched"         | "Is it still being worked on, was it set aside, or did it break up in cutting?"
  maybe_unmatched | "Not yet accounted for"    | "Is anything still being worked on, or set aside?"
  few_stones      | "Fewer stones than pieces" | "Is any piece still being worked on, was any set aside, or did any break up in cutting?"
  no_origin       | "No origin found"          | "Do you remember which piece it was cut from, in case my list has a mistake?"
  which_piece     | "More than one answer"     | "Do you remember which piece it was cut from?"
  crowded         | "Many stones alike"        | "Do you remember which pieces any of them were cut from?"
  low_yield       | "Smaller than usual"       | "Cracks, inclusions or cutting for the best color often cost this much. What did you find inside it?"
  low_lot         | "Smaller than usual"       | "Cracks, inclusions or cutting for the best color often cost this much. What did you find inside them?"
  high_yield      | "Larger than usual"        | "That would be a very good result. Could we check that I have the right pair?"
  high_lot        | "Larger than usual"        | "That would be a very good result. Could we check that I have the right pieces and stones?"
  new_color       | "A change of color"        | "Cutting can bring out a different color, and so can heat. Do you know which it was?"
}

pub const about_yields = "A yield shows how much weight came back, and can't show why the rest didn't. A low one isn't proof that anyone did wrong: cracks, inclusions and an awkward shape all cost weight."

claim every topic: Topic { topic.ask.ends_with("?") }

// The build works these out, since that's too long a search for a proof to follow.
const neutral_topics =
  Topic.all.filter(it => not is_accusing(it.heading) and not is_accusing(it.ask))

const is_reminder_neutral = not is_accusing(about_yields)

claim every topic: Topic { neutral_topics.has(topic) }

claim Topic.low_yield.ask.starts_with("Cracks, inclusions")

claim Topic.low_lot.ask.starts_with("Cracks, inclusions")

claim about_yields.contains("A low one isn't proof that anyone did wrong") and is_reminder_neutral

// Follows a weight that was sent with what was handed back of it, if anything was.
pub fn with_handed_back(sent: Str, handed_back: Int) -> Text {
  claim result.starts_with(sent)
  claim if handed_back == 0 { result == sent } else { result.contains(carats(handed_back)) }

  if handed_back == 0 { sent } else { "{sent}, with {carats(handed_back)} handed back" }
}

// Joins names as in "R1, R2 or R3".
pub fn listed(names: [Text], conjunction: Str) -> Text {
  claim every name in names { result.contains(name) }

  if names.size < 2 { return names.join("") }
  "{names[..names.size - 1].join(", ")} {conjunction} {names[names.size - 1]}"
}

expect listed(["R1"], "or") == "R1"
expect listed(["R1", "R2", "R3"], "or") == "R1, R2 or R3"

// The same for tags in order, where four or more in a row are given by their ends.
pub fn listed_briefly(numbers: [Int], tag: fn(Int) -> Text) -> Text {
  var names = List<Text>(), start = 0
  for at, number in numbers {
    if numbers.get(at + 1) == number + 1 { continue }
    if at - start >= 3 {
      names.push("{tag(numbers[start])} to {tag(number)}")
    } else {
      for it in numbers[start..=at] { names.push(tag(it)) }
    }

    start = at + 1
  }

  listed(names, "and")
}

expect listed_briefly([1, 2, 3, 5, 6, 7, 8, 10], it => "R{it}") == "R1, R2, R3, R5 to R8 and R10"
