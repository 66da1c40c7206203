// The lines on the tray, each from a rough piece to a polished stone.
import ./parcel { Parcel }
import ./ranking { Ranking }

pub type Strength = confirmed | likely | uncertain

pub data Link { piece: Int, stone: Int, strength: Strength }

// The line that belongs between a stone and a piece, if any does.
spec fn strength_of(parcel: Parcel, ranking: Ranking, stone: Int, piece: Int) -> Strength? {
  gem = try parcel.polished.get(stone)
  if gem.origin is not none {
    return if gem.origin == piece { :confirmed } else { none }
  }

  match (try ranking.findings.get(stone)).verdict {
    :likely(it) if it == piece => :likely
    :uncertain(origins) if origins.has(piece) => :uncertain
    else => none
  }
}

pub fn links(parcel: Parcel, ranking: Ranking) -> List<Link> {
  claim every link: Link {
    result.has(link) == (strength_of(parcel, ranking, link.stone, link.piece) == link.strength)
  }

  var found = List<Link>()
  for stone, gem in parcel.polished {
    invariant every link: Link {
      found.has(link)
        == (not _rest.has(link.stone)
          and strength_of(parcel, ranking, link.stone, link.piece) == link.strength)
    }

    if gem.origin is some(piece) {
      found.push(Link { piece, stone, strength: :confirmed })
      continue
    }

    finding = ranking.findings.get(stone) else continue
    strength: Strength = if finding.verdict is :likely(_) { :likely } else { :uncertain }
    found.append(finding.front_runners().map(piece => Link { piece, stone, strength }))
  }

  found
}
