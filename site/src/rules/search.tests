import random

type ThreeStones = u32 where it < 8
type Row = List<(ThreeStones, u8)> where it.size <= 5
type Rows = List<Row> where it.size <= 4

// Lists the total of every arrangement, by trying each candidate of each row.
fn all_totals(rows: [List<Candidate>], left: u32) -> List<Int> {
  if rows.is_empty() {
    return if left == 0 { [0] } else { [] }
  }

  rows[0]
    .filter(candidate => (candidate.stones & left) == candidate.stones)
    .flat_map(
      candidate => all_totals(rows[1..], left - candidate.stones)
        .map(rest => rest + candidate.doubt)
    )
}

fn expect_same_as_trying_all(rows: [List<Candidate>], stone_count: Int) {
  totals = best_totals(rows, stone_count)
  for row, candidates in rows {
    for index, candidate in candidates {
      var forced = rows.list()
      forced[row] = [candidate]
      expect totals[row][index] == all_totals(forced, u32((1 << stone_count) - 1)).min()
    }
  }
}

test "the search agrees with trying every arrangement" (drawn: Rows) {
  rows = drawn.map(row => row.map(((stones, doubt)) => Candidate { stones, doubt: i32(doubt) }))
  expect_same_as_trying_all(rows, 3)
}

// Random candidates would seldom cover many stones exactly, so these come from dealing the stones
// out.
test "it agrees at every size, up to the largest that's searched" {
  stone_count = each(1..=max_stones)
  var rng = random.new(stone_count), rows = List.filled(6, List<Candidate>())
  for _ in 0..8 {
    var hands = List.filled(rows.size, u32(0))
    for stone in 0..stone_count { hands[rng.below(rows.size)] += u32(1 << stone) }
    for row, stones in hands {
      rows[row].push(Candidate { stones, doubt: i32(rng.below(100)) })
      rows[rng.below(rows.size)].push(Candidate { stones, doubt: i32(rng.below(100)) })
    }
  }

  expect_same_as_trying_all(rows, stone_count)
}

test "a row gives up its favorite when another needs it more" {
  first = [Candidate { stones: 1, doubt: 0 }, Candidate { stones: 2, doubt: 3 }].list()
  second = [Candidate { stones: 1, doubt: 1 }, Candidate { stones: 2, doubt: 20 }].list()
  expect best_totals([first, second], 2) == [[some(20), some(4)], [some(4), some(20)]]
}

expect is_affordable(14, 1500) and not is_affordable(16, 2200) and not is_affordable(200, 1)
