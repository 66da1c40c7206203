// Finds how well every stone can be shared out, given each choice that could be made.
//
// Each row has a list of candidates, and an arrangement takes one from each row, so that every
// stone is taken exactly once. The search works through the rows, and remembers only which stones
// have gone so far, which makes it exact at a cost of 2^stones for each candidate.

// `stones` has a bit for each stone that the candidate takes.
pub data Candidate { stones: u32, doubt: i32 }

// This stands for an arrangement that can't be made. Three of them add up without overflow.
const unreachable: i32 = 500_000_000

// These keep a search to a fraction of a second, and its tables to a few megabytes.
const max_stones = 16
const max_steps = 40_000_000

pub fn is_affordable(stone_count: Int, candidate_count: Int) -> Bool {
  stone_count <= max_stones and candidate_count * (1 << stone_count) <= max_steps
}

// For each candidate, gives the least total doubt of an arrangement that takes it, if there's one.
pub fn best_totals(rows: [List<Candidate>], stone_count: Int) -> List<List<Int?>> {
  everything = u32((1 << stone_count) - 1)

  // later[n][set] is the least doubt with which the last n rows take exactly that set.
  var later = [nothing_taken(everything)].list()
  for candidates in reverse rows {
    later.push(extended(later[later.size - 1], candidates, everything))
  }

  var earlier = nothing_taken(everything), totals = List<List<Int?>>()
  for index, candidates in rows {
    rest = later[rows.size - 1 - index]
    totals.push(candidates.map(candidate => best_with(candidate, earlier, rest, everything)))
    earlier = extended(earlier, candidates, everything)
  }

  totals
}

fn nothing_taken(everything: u32) -> List<i32> {
  var doubts = List.filled(Int(everything) + 1, unreachable)
  doubts[0] = 0
  doubts
}

// The least doubt for each set of stones, once one more row has taken one of its candidates.
fn extended(doubts: [i32], candidates: [Candidate], everything: u32) -> List<i32> {
  var next = List.filled(doubts.size, unreachable)
  for candidate in candidates {
    free = everything ^ candidate.stones
    var taken = free
    loop {
      both = taken | candidate.stones
      next[both] = min(next[both], doubts[taken] + candidate.doubt)
      if taken == 0 { break }
      taken = (taken - 1) & free  // This steps down through the subsets of `free`.
    }
  }

  next
}

fn best_with(candidate: Candidate, earlier: [i32], later: [i32], everything: u32) -> Int? {
  free = everything ^ candidate.stones
  var best = unreachable, taken = free
  loop {
    best = min(best, earlier[taken] + later[free ^ taken])
    if taken == 0 { break }
    taken = (taken - 1) & free
  }

  if best < unreachable { Int(best) + candidate.doubt } else { none }
}
