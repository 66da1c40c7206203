// Lists what may have become of each piece in a cluster, and weighs each story against the rest.
import ./cluster { Cluster, are_suitors, is_cluster_of, is_waiting }
import ./doubt { doubt_of, no_origin_doubt }
import ./origin { are_other_kinds }
import ./parcel { Parcel, Polished }
import ./search { Candidate, best_totals, is_affordable }
import ./standing { has_room_for_both, is_suggestible }

// That a piece gave these unpaired stones, besides any that are confirmed. With no piece, it's the
// story that a stone is from none of them.
pub data Story { piece: Int?, stones: List<Int>, doubt: Int }

// When `is_full`, each story's doubt is that of the best arrangement of the whole cluster that
// includes it. A cluster that's too large for that has each story's own doubt.
pub data Weighing { stories: List<Story>, is_full: Bool }

// The piece is open to each of the story's stones, and weighs enough for them all and those that
// are confirmed.
pub spec fn is_possible(parcel: Parcel, story: Story) -> Bool {
  piece = story.piece else return true
  parcel.rough.has(piece)
    and (every number in story.stones {
      is_waiting(parcel, number) and is_suggestible(parcel, number, piece)
    })
    and story.stones.size <= 2
    and (if story.stones is [first, second] { has_room_for_both(parcel, first, second, piece) })
}

spec fn has_story(stories: [Story], number: Int, piece: Int) -> Bool {
  any story in stories { story.piece == piece and story.stones.has(number) }
}

pub spec fn has_all_stories(parcel: Parcel, stories: [Story], number: Int) -> Bool {
  every piece, _ in parcel.rough {
    if is_suggestible(parcel, number, piece) { has_story(stories, number, piece) }
  }
}

pub fn weigh(parcel: Parcel, cluster: Cluster) -> Weighing {
  proved require is_cluster_of(parcel, cluster)
  claim every story in result.stories { is_possible(parcel, story) }

  // Nothing is ruled out just because the cluster is too large to search.
  claim result.is_full
    or every number in cluster.stones { has_all_stories(parcel, result.stories, number) }

  count = cluster.stones.size
  rows = rows_of(parcel, cluster, with_sawing: is_affordable(count, 1))
  if not is_affordable(count, rows.sum(row => Int(row.size))) {
    return Weighing { stories: rows.flat_map(row => row), is_full: false }
  }

  totals = best_totals(rows.map(row => candidates_for(row, cluster)), count)
  var stories = List<Story>()
  for row, its_stories in rows {
    for index, story in its_stories {
      if totals[row][index] is some(doubt) { stories.push(Story { ..story, doubt }) }
    }
  }

  Weighing { stories, is_full: true }
}

// A row for each stone's having no origin, and then one for what may have become of each piece.
fn rows_of(parcel: Parcel, cluster: Cluster, with_sawing: Bool = true) -> List<List<Story>> {
  proved require is_cluster_of(parcel, cluster)
  claim every row in result {
    every story in row { is_possible(parcel, story) }
  }

  claim every number in cluster.stones {
    every piece, _ in parcel.rough {
      if is_suggestible(parcel, number, piece) {
        any row in result { has_story(row, number, piece) }
      }
    }
  }

  var rows =
    cluster.stones.map(it => [Story { piece: none, stones: [it], doubt: no_origin_doubt }].list())
  for piece, suitors in cluster.suitors {
    invariant every row in rows {
      every story in row { is_possible(parcel, story) }
    }

    invariant every other, its_suitors in cluster.suitors {
      _rest.has(other) or every number in its_suitors {
        any row in rows { has_story(row, number, other) }
      }
    }

    rows.push(stories_of(parcel, piece, suitors, with_sawing: with_sawing))
  }

  rows
}

// The stones that a piece would have given in all, if it gave these too.
pub fn gems_with(parcel: Parcel, piece: Int, added: [Int]) -> List<Polished> {
  (parcel.stones_from(piece) + added).map(number => parcel.polished[number])
}

fn stories_of(parcel: Parcel, piece: Int, suitors: [Int], with_sawing: Bool = true) -> List<Story> {
  proved require are_suitors(parcel, piece, suitors)
  claim every story in result { is_possible(parcel, story) }
  claim every number in suitors { has_story(result, number, piece) }

  var groups = [List<Int>()] + suitors.map(number => [number].list())
  if with_sawing and parcel.stones_from(piece).is_empty() {
    groups.append(halves(parcel, piece, suitors))
  }

  groups.map(stones => {
    doubt = doubt_of(parcel.norms, parcel.rough[piece], gems_with(parcel, piece, stones))
    Story { piece, stones, doubt }
  })
}

spec fn are_halves(parcel: Parcel, piece: Int, suitors: [Int], pair: [Int]) -> Bool {
  pair is [first, second]
    and suitors.has(first)
    and suitors.has(second)
    and has_room_for_both(parcel, first, second, piece)
}

// Every two stones that a piece could have given together.
fn halves(parcel: Parcel, piece: Int, suitors: [Int]) -> List<List<Int>> {
  proved require are_suitors(parcel, piece, suitors)
  proved require parcel.confirmed_weight(piece) == 0
  claim every pair in result { are_halves(parcel, piece, suitors, pair) }

  var found = List<List<Int>>()
  for index, first in suitors {
    invariant every pair in found { are_halves(parcel, piece, suitors, pair) }

    half = parcel.polished[first].stone
    left = parcel.rough[piece].net_weight() - half.weight
    for second in suitors[index + 1..] {
      other = parcel.polished[second].stone
      if other.weight <= left and not are_other_kinds(half, other) { found.push([first, second]) }
    }
  }

  found
}

// A row for a stone's having no origin needs an empty candidate too, for when a piece takes the
// stone. That comes last, so the others keep their stories' positions.
fn candidates_for(row: [Story], cluster: Cluster) -> List<Candidate> {
  var candidates = row.map(story => {
    bits =
      story.stones.sum(number => 1 << (cluster.stones.find(number) else panic("not in cluster")))
    Candidate { stones: u32(bits), doubt: i32(story.doubt) }
  })

  if row[0].piece is none { candidates.push(Candidate { stones: 0, doubt: 0 }) }
  candidates
}
