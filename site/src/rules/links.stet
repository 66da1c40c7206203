// The lines on the tray, each from a rough piece to a polished stone.
import ./parcel { Parcel }
import ./ranking { Ranking }

pub type Strength = confirmed | likely | uncertain

pub data Link { piece: Int, stone: Int, strength: Strength }

pub fn links(parcel: Parcel, ranking: Ranking) -> List<Link> {
  var found = List<Link>()
  for stone, gem in parcel.polished {
    if gem.origin is some(piece) {
      found.push(Link { piece, stone, strength: :confirmed })
      continue
    }

    finding = ranking.findings[stone]
    strength: Strength = if finding.verdict is :likely(_) { :likely } else { :uncertain }
    for piece in finding.front_runners() { found.push(Link { piece, stone, strength }) }
  }

  found
}
