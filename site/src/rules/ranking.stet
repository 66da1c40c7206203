// Ranks the origins of every unpaired stone, looking at the parcel as a whole.
import ./cluster { clusters, has_stone, is_waiting }
import ./doubt { Outcome, no_origin_doubt, outcome, tie_margin }
import ./parcel { Parcel }
import ./standing { has_room_for_both, is_suggestible }
import ./stories { Story, Weighing, gems_with, has_all_stories, is_possible, weigh }
import ./verdict { Choice, Verdict, names, verdict_of }

// A piece that a stone may be from.
pub data Lead {
  piece: Int,
  doubt: Int,
  // The unpaired stones that are equally plausible as its other half, with none for no such stone.
  partners: List<Int?>,
  // The yield with the first of those.
  outcome: Outcome,
}

// The leads are in order, with the best first.
pub data Finding { verdict: Verdict, leads: List<Lead>, is_weighed_fully: Bool }

pub data Ranking {
  findings: Map<Int, Finding>,
  // The pieces that give a stone in every one of the most plausible arrangements.
  spoken_for: Set<Int>,
}

// The piece weighs enough for the stone, and for any other half that's named along with it.
spec fn is_confirmable(parcel: Parcel, number: Int, lead: Lead) -> Bool {
  is_suggestible(parcel, number, lead.piece) and every partner in lead.partners {
    if partner is some(other) { has_room_for_both(parcel, number, other, lead.piece) }
  }
}

spec fn has_lead(finding: Finding, piece: Int) -> Bool {
  any lead in finding.leads { lead.piece == piece }
}

// Whatever is suggested could be confirmed. In a cluster that's too large to search, nothing is
// likely, and every piece that's open to the stone stays in the running.
pub spec fn is_sound(parcel: Parcel, number: Int, finding: Finding) -> Bool {
  (every lead in finding.leads { is_confirmable(parcel, number, lead) })
    and (every piece: Int {
      if names(finding.verdict, piece) { has_lead(finding, piece) }
    })
    and (finding.is_weighed_fully
      or (finding.verdict is not :likely(_) and every piece, _ in parcel.rough {
        if is_suggestible(parcel, number, piece) { names(finding.verdict, piece) }
      }))
}

pub fn rank(parcel: Parcel) -> Ranking {
  claim every number: Int { result.findings.has(number) == is_waiting(parcel, number) }
  claim every number, it in result.findings { is_sound(parcel, number, it) }

  var ranking = Ranking { findings: Map(), spoken_for: Set() }
  all = clusters(parcel)
  for at, cluster in all {
    weighing = weigh(parcel, cluster)
    for done, number in cluster.stones {
      invariant every other: Int {
        ranking.findings.has(other)
          == (has_stone(all[..at], other) or cluster.stones[..done].has(other))
      }

      invariant every other, it in ranking.findings { is_sound(parcel, other, it) }

      ranking.findings[number] = finding(parcel, number, weighing)
    }

    if not weighing.is_full { continue }

    best = weighing.stories.map(story => story.doubt).min() else 0
    for story in weighing.stories {
      if story.piece is some(piece)
          and story.stones.is_empty()
          and story.doubt > best + tie_margin {
        ranking.spoken_for.add(piece)
      }
    }
  }

  ranking
}

spec fn is_plausible(story: Story, number: Int, stories: [Story]) -> Bool {
  story.stones.has(number) and every other in stories {
    if other.stones.has(number) { story.doubt <= other.doubt + 5 }
  }
}

spec fn is_clear_winner(story: Story, number: Int, stories: [Story]) -> Bool {
  story.stones.has(number) and every other in stories {
    if other.stones.has(number) { other.piece == story.piece or other.doubt > story.doubt + 5 }
  }
}

fn finding(parcel: Parcel, number: Int, weighing: Weighing) -> Finding {
  proved require every story in weighing.stories { is_possible(parcel, story) }
  proved require weighing.is_full or has_all_stories(parcel, weighing.stories, number)
  claim is_sound(parcel, number, result)
  claim result.is_weighed_fully == weighing.is_full

  // Every story that's as plausible as any has its origin named, so two that differ make it
  // uncertain.
  claim every story in weighing.stories {
    if is_plausible(story, number, weighing.stories) { names(result.verdict, story.piece) }
  }

  // A piece that's clearly ahead of every other origin is likely.
  claim every story in weighing.stories {
    if weighing.is_full and is_clear_winner(story, number, weighing.stories) {
      if story.piece is some(piece) { result.verdict == :likely(piece) }
    }
  }

  stories = weighing.stories.filter(story => story.stones.has(number)).sorted_by(it => it.doubt)
  prove every story in weighing.stories {
    if story.stones.has(number) { stories.has(story) }
  }

  leads = leads_in(parcel, number, stories)
  choices = leads.map(it => Choice { origin: it.piece, doubt: it.doubt })
    + stories.filter(it => it.piece is none).map(it => Choice { origin: none, doubt: it.doubt })
  prove every choice in choices {
    any story in weighing.stories {
      story.stones.has(number) and story.piece == choice.origin and story.doubt == choice.doubt
    }
  }

  prove every story in stories {
    any choice in choices { choice.origin == story.piece and choice.doubt <= story.doubt }
  }

  prove every choice in choices {
    if choice.origin is some(piece) {
      any it in leads { it.piece == piece }
    }
  }

  Finding {
    verdict: verdict_of(choices, weighing.is_full),
    leads,
    is_weighed_fully: weighing.is_full,
  }
}

// `stories` are all those about this stone, with the best first. Each piece's lead has the doubt of
// its best one.
fn leads_in(parcel: Parcel, number: Int, stories: [Story]) -> List<Lead> {
  proved require every story in stories { story.stones.has(number) and is_possible(parcel, story) }
  proved require is_in_order(stories)
  claim every it in result { is_confirmable(parcel, number, it) }
  claim every it in result {
    any story in stories { story.piece == it.piece and story.doubt == it.doubt }
  }

  claim every story in stories {
    if story.piece is some(piece) {
      any it in result { it.piece == piece and it.doubt <= story.doubt }
    }
  }

  var leads = List<Lead>()
  for piece, _ in parcel.rough {
    invariant every story in stories {
      if story.piece is some(other) and not _rest.has(other) {
        any it in leads { it.piece == other and it.doubt <= story.doubt }
      }
    }

    if lead(parcel, number, piece, stories) is some(it) { leads.push(it) }
  }

  leads.sort_by(it => (it.doubt, it.outcome.distance_from_middle()))
  leads
}

spec fn is_in_order(stories: [Story]) -> Bool {
  every later in 0..stories.size {
    every earlier in 0..later { stories[earlier].doubt <= stories[later].doubt }
  }
}

fn lead(parcel: Parcel, number: Int, piece: Int, all: [Story]) -> Lead? {
  proved require every story in all { story.stones.has(number) and is_possible(parcel, story) }
  proved require is_in_order(all)
  claim every story in all {
    if story.piece == piece { result is some(it) and it.doubt <= story.doubt }
  }

  claim if result is some(it) {
    it.piece == piece
      and is_confirmable(parcel, number, it)
      and any story in all { story.piece == piece and story.doubt == it.doubt }
  }

  stories = all.filter(story => story.piece == piece)
  best = try stories.first()
  partners = stories
    .filter(story => story.doubt <= best.doubt + tie_margin)
    .map(story => story.stones.filter(other => other != number).first())
  gems = gems_with(parcel, piece, best.stones)
  Lead {
    piece,
    doubt: best.doubt,
    partners,
    outcome: outcome(parcel.norms, parcel.rough[piece], gems),
  }
}

// The pieces that are in the running for a stone: its likely one, or those that are tied.
pub fn Finding.front_runners(self) -> List<Int> {
  claim every piece: Int { result.has(piece) == names(@verdict, piece) }

  match @verdict {
    :likely(piece) => [piece]
    :uncertain(origins) => origins.filter_map(origin => origin)
    :unexplained => []
  }
}

// What the claims mean by a stray: a stone that shows "No origin found", is tied with a piece that
// isn't listed, or is among too many to weigh.
pub spec fn is_stray(ranking: Ranking, number: Int) -> Bool {
  ranking.findings.get(number) is some(it) and (not it.is_weighed_fully or names(it.verdict, none))
}

// Whether the stone may well be from no piece on the list. That can't be ruled out for one that's
// among too many to weigh.
pub fn Finding.is_stray(self) -> Bool {
  not @is_weighed_fully or match @verdict {
    :likely(_) => false
    :uncertain(origins) => origins.has(none)
    :unexplained => true
  }
}

// Each is a stone and its likely piece. They all belong to one arrangement, so none clashes.
pub fn Ranking.likely_pairs(self) -> List<(Int, Int)> {
  claim every (number, piece) in result { @findings.get(number)?.verdict == :likely(piece) }
  claim every number, finding in @findings {
    if finding.verdict is :likely(piece) { result.has((number, piece)) }
  }

  var pairs = List<(Int, Int)>()
  for number, finding in @findings {
    if finding.verdict is :likely(piece) { pairs.push((number, piece)) }
  }

  pairs.sorted()
}

pub fn Ranking.likely_stones(self, piece: Int) -> List<Int> {
  @likely_pairs().filter(pair => pair.1 == piece).map(pair => pair.0)
}
