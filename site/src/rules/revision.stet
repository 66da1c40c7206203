// Another tab may save while a form is open. So a form saves only what was changed in it, and takes
// the rest from the newest parcel.
import ./lot { Members }
import ./stone { Cut, Stone }
import ./yields { Norms }

// What a stone's form started with, and what it has now.
pub data Correction { was: Stone, typed: Stone, was_cut: Cut, typed_cut: Cut }

pub fn revised<T: Equal + Copy>(was: T, typed: T, newest: T) -> T {
  if typed == was { newest } else { typed }
}

// The three measurements go together, since they're kept in order. It's none if the two tabs'
// changes together would hand back more than the piece weighs.
pub fn revised_stone(was: Stone, typed: Stone, newest: Stone) -> Stone? {
  claim if newest == was { result == typed }
  claim if typed == was { result == newest }

  // Recording what was handed back never changes the weight that was sent, or the size. Nor does
  // any other correction change what was handed back.
  claim if result is some(it) {
    (typed.weight != was.weight or it.weight == newest.weight)
      and (typed.size != was.size or it.size == newest.size)
      and it.handed_back
        == if typed.handed_back == was.handed_back { newest.handed_back } else { typed.handed_back }
  }

  weight = revised(was.weight, typed.weight, newest.weight)
  handed_back = revised(was.handed_back, typed.handed_back, newest.handed_back)
  if (handed_back else 0) > weight { return none }

  Stone {
    kind: revised(was.kind, typed.kind, newest.kind),
    color: revised(was.color, typed.color, newest.color),
    weight,
    size: revised(was.size, typed.size, newest.size),
    note: revised(was.note, typed.note, newest.note),
    handed_back,
  }
}

// So do the two ends of a range.
pub fn revised_norms(was: Norms, typed: Norms, newest: Norms) -> Norms {
  claim if newest == was { result == typed }
  claim if typed == was { result == newest }

  Norms {
    faceted: revised(was.faceted, typed.faceted, newest.faceted),
    cabochon: revised(was.cabochon, typed.cabochon, newest.cabochon),
  }
}

pub fn revised_members(was: Members, typed: Members, newest: Members) -> Members {
  Members {
    pieces: revised_ticks(was.pieces, typed.pieces, newest.pieces),
    stones: revised_ticks(was.stones, typed.stones, newest.stones),
  }
}

fn revised_ticks(was: [Int], typed: [Int], newest: [Int]) -> List<Int> {
  claim every it: Int {
    result.has(it) == revised(was.has(it), typed.has(it), newest.has(it))
  }

  newest.filter(it => typed.has(it) or not was.has(it))
    + typed.filter(it => not was.has(it) and not newest.has(it))
}
