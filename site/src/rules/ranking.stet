// Ranks the origins of every unpaired stone, looking at the parcel as a whole.
import ./cluster { clusters }
import ./doubt { Outcome, no_origin_doubt, outcome, tie_margin }
import ./parcel { Parcel }
import ./stories { Story, Weighing, gems_with, weigh }
import ./verdict { Choice, Verdict, verdict_of }

// A piece that a stone may be from.
pub data Lead {
  piece: Int,
  doubt: Int,
  // The unpaired stones that are equally plausible as its other half, with none for no such stone.
  partners: List<Int?>,
  // The yield with the first of those.
  outcome: Outcome,
}

// The leads are in order, with the best first.
pub data Finding { verdict: Verdict, leads: List<Lead>, is_weighed_fully: Bool }

pub data Ranking {
  findings: Map<Int, Finding>,
  // The pieces that give a stone in every one of the most plausible arrangements.
  spoken_for: Set<Int>,
}

pub fn rank(parcel: Parcel) -> Ranking {
  var ranking = Ranking { findings: Map(), spoken_for: Set() }
  for cluster in clusters(parcel) {
    weighing = weigh(parcel, cluster)
    for number in cluster.stones { ranking.findings[number] = finding(parcel, number, weighing) }
    if not weighing.is_full { continue }

    best = weighing.stories.map(story => story.doubt).min() else 0
    for story in weighing.stories {
      if story.piece is some(piece)
          and story.stones.is_empty()
          and story.doubt > best + tie_margin {
        ranking.spoken_for.add(piece)
      }
    }
  }

  ranking
}

fn finding(parcel: Parcel, number: Int, weighing: Weighing) -> Finding {
  stories = weighing.stories.filter(story => story.stones.has(number)).sorted_by(it => it.doubt)
  var leads = parcel.rough.keys().filter_map(piece => {
    lead(parcel, number, piece, stories.filter(story => story.piece == piece))
  })

  leads.sort_by(it => (it.doubt, it.outcome.distance_from_middle()))
  choices = leads.map(it => Choice { origin: it.piece, doubt: it.doubt })
    + stories.filter(it => it.piece is none).map(it => Choice { origin: none, doubt: it.doubt })
  Finding {
    verdict: verdict_of(choices, weighing.is_full),
    leads,
    is_weighed_fully: weighing.is_full,
  }
}

// `stories` are those in which the piece gave this stone, with the best first.
fn lead(parcel: Parcel, number: Int, piece: Int, stories: [Story]) -> Lead? {
  best = try stories.first()
  partners = stories
    .filter(story => story.doubt <= best.doubt + tie_margin)
    .map(story => story.stones.filter(other => other != number).first())
  gems = gems_with(parcel, piece, best.stones)
  Lead {
    piece,
    doubt: best.doubt,
    partners,
    outcome: outcome(parcel.norms, parcel.rough[piece], gems),
  }
}

// The pieces that are in the running for a stone: its likely one, or those that are tied.
pub fn Finding.front_runners(self) -> List<Int> {
  match @verdict {
    :likely(piece) => [piece]
    :uncertain(origins) => origins.filter_map(origin => origin)
    :unexplained => []
  }
}

// Each is a stone and its likely piece. They all belong to one arrangement, so none clashes.
pub fn Ranking.likely_pairs(self) -> List<(Int, Int)> {
  var pairs = List<(Int, Int)>()
  for number, finding in @findings {
    if finding.verdict is :likely(piece) { pairs.push((number, piece)) }
  }

  pairs.sorted()
}

pub fn Ranking.likely_stones(self, piece: Int) -> List<Int> {
  @likely_pairs().filter(pair => pair.1 == piece).map(pair => pair.0)
}
