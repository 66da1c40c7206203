// Turns the doubts about a stone's origins into what the page says about it.
import ./doubt { tie_margin }

// An origin of none means that the stone is from no piece on the list.
pub data Choice { origin: Int?, doubt: Int }

pub type Verdict = likely(piece: Int) | uncertain(origins: List<Int?>) | unexplained

// The verdict gives this origin, as its only one or as one of those that are tied.
pub spec fn names(verdict: Verdict, origin: Int?) -> Bool {
  match verdict {
    :likely(piece) => origin == piece
    :uncertain(origins) => origins.has(origin)
    :unexplained => origin is none
  }
}

// If the doubts don't allow for the other stones' needs, no choice can be called likely, or less
// likely.
pub fn verdict_of(choices: [Choice], is_weighed_fully: Bool) -> Verdict {
  // A likely origin is ahead of every other by more than the margin.
  claim if result is :likely(piece) {
    is_weighed_fully
      and (any winner in choices {
        winner.origin == piece
          and (every other in choices {
            other.origin == piece or other.doubt > winner.doubt + tie_margin
          })
      })
  }

  // If two origins are both as plausible as any, the stone is uncertain and both are named.
  claim every a in choices {
    every b in choices {
      if a.origin != b.origin and is_contender(a, choices) and is_contender(b, choices) {
        result is :uncertain(origins) and origins.has(a.origin) and origins.has(b.origin)
      }
    }
  }

  // A piece that's clearly ahead isn't hidden among the uncertain ones.
  claim every winner in choices {
    is_clear = every other in choices {
      other.origin == winner.origin or other.doubt > winner.doubt + tie_margin
    }

    if is_weighed_fully and is_clear and winner.origin is some(piece) { result == :likely(piece) }
  }

  // It names every origin that's in the running, and no other.
  claim every choice in choices {
    if not is_weighed_fully or is_contender(choice, choices) { names(result, choice.origin) }
  }

  claim every origin: Int? {
    if names(result, origin) and not choices.is_empty() {
      any choice in choices {
        choice.origin == origin and (not is_weighed_fully or is_contender(choice, choices))
      }
    }
  }

  best = choices.min_by(choice => choice.doubt) else return :unexplained
  if not is_weighed_fully { return :uncertain(choices.map(choice => choice.origin)) }

  close = choices.filter(choice => choice.doubt <= best.doubt + tie_margin)
  if close.all(choice => choice.origin == best.origin) {
    return if best.origin is some(piece) { :likely(piece) } else { :unexplained }
  }

  :uncertain(close.map(choice => choice.origin))
}

spec fn is_contender(choice: Choice, choices: [Choice]) -> Bool {
  every other in choices { choice.doubt <= other.doubt + tie_margin }
}

test "a lead of five points is a tie, and six is not" {
  first = Choice { origin: 1, doubt: 10 }
  expect verdict_of([first, Choice { origin: 2, doubt: 15 }], true) == :uncertain([1, 2])
  expect verdict_of([first, Choice { origin: 2, doubt: 16 }], true) == :likely(1)
  expect verdict_of([first, Choice { origin: none, doubt: 4 }], true) == :unexplained
  expect verdict_of([first], false) == :uncertain([1])
  expect verdict_of([first, Choice { origin: 2, doubt: 90 }], false) == :uncertain([1, 2])
}
