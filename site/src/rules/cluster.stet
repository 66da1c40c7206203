// Splits the unpaired stones into clusters that don't compete for any piece, such as the sapphires
// and the spinels. Each can be searched by itself, which is far quicker.
import ./parcel { Parcel }
import ./standing { standing }

pub data Cluster {
  stones: List<Int>,
  // For each piece, the stones that it's open to.
  suitors: Map<Int, List<Int>>,
}

pub fn clusters(parcel: Parcel) -> List<Cluster> {
  unpaired = parcel.polished.keys().filter(number => parcel.polished[number].origin is none)
  var found = unpaired.map(number => Cluster { stones: [number], suitors: Map() })
  for piece, _ in parcel.rough {
    suitors = unpaired.filter(number => standing(parcel, number, piece) == :open)
    if not suitors.is_empty() { join(edit found, piece, suitors) }
  }

  found
}

// Makes one cluster of all those that have a suitor of this piece.
fn join(edit found: List<Cluster>, piece: Int, suitors: List<Int>) {
  var joined = Cluster { stones: [], suitors: Map() }
  for cluster in replace(edit found, []) {
    if cluster.stones.any(number => suitors.has(number)) {
      joined.stones.extend(cluster.stones)
      for other, its_suitors in cluster.suitors { joined.suitors[other] = its_suitors }
    } else {
      found.push(cluster)
    }
  }

  joined.suitors[piece] = suitors
  found.push(joined)
}
