import random

type ThreeStones = u32 where it < 8
type Row = List<(ThreeStones, u8)> where it.size <= 5
type Rows = List<Row> where it.size <= 4

// Lists the total of every arrangement, by trying each offer of each row.
fn all_totals(rows: [List<Offer>], left: u32) -> List<Int> {
  if rows.is_empty() {
    return if left == 0 { [0] } else { [] }
  }

  rows[0]
    .filter(offer => (offer.stones & left) == offer.stones)
    .flat_map(offer => all_totals(rows[1..], left - offer.stones).map(rest => rest + offer.doubt))
}

fn expect_same_as_trying_all(rows: [List<Offer>], stone_count: Int) {
  totals = best_totals(rows, stone_count)
  for row, offers in rows {
    for index, offer in offers {
      var forced = rows.list()
      forced[row] = [offer]
      expect totals[row][index] == all_totals(forced, u32((1 << stone_count) - 1)).min()
    }
  }
}

test "the search agrees with trying every arrangement" (drawn: Rows) {
  rows = drawn.map(row => row.map(((stones, doubt)) => Offer { stones, doubt: i32(doubt) }))
  expect_same_as_trying_all(rows, 3)
}

// Random offers would seldom cover many stones exactly, so these come from dealing the stones out.
test "it agrees at every size, up to the largest that's searched" {
  stone_count = each(1..=max_stones)
  var rng = random.new(stone_count), rows = List.filled(6, List<Offer>())
  for _ in 0..8 {
    var hands = List.filled(rows.size, u32(0))
    for stone in 0..stone_count { hands[rng.below(rows.size)] += u32(1 << stone) }
    for row, stones in hands {
      rows[row].push(Offer { stones, doubt: i32(rng.below(100)) })
      rows[rng.below(rows.size)].push(Offer { stones, doubt: i32(rng.below(100)) })
    }
  }

  expect_same_as_trying_all(rows, stone_count)
}

test "a row gives up its favorite when another needs it more" {
  first = [Offer { stones: 1, doubt: 0 }, Offer { stones: 2, doubt: 3 }].list()
  second = [Offer { stones: 1, doubt: 1 }, Offer { stones: 2, doubt: 20 }].list()
  expect best_totals([first, second], 2) == [[some(20), some(4)], [some(4), some(20)]]
}

expect is_affordable(14, 1500) and not is_affordable(16, 2200) and not is_affordable(200, 1)
