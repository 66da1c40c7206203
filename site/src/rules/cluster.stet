// Splits the unpaired stones into clusters that don't compete for any piece, such as the sapphires
// and the spinels. Each can be searched by itself, which is far quicker.
import ./parcel { Parcel }
import ./standing { is_suggestible, standing }

pub data Cluster {
  stones: List<Int>,
  // For each piece, the stones that it's open to.
  suitors: Map<Int, List<Int>>,
}

// The stone has no origin yet, either in a pair or in a lot.
pub spec fn is_waiting(parcel: Parcel, number: Int) -> Bool {
  parcel.polished.get(number) is some(gem)
    and gem.origin is none
    and parcel.lot_of_stone(number) is none
}

// These are all of the unpaired stones that the piece is open to, and no others.
pub spec fn are_suitors(parcel: Parcel, piece: Int, suitors: [Int]) -> Bool {
  parcel.rough.has(piece) and every number: Int {
    suitors.has(number) == (is_waiting(parcel, number) and is_suggestible(parcel, number, piece))
  }
}

// Its stones are unpaired, and it has every piece that's open to one of them.
pub spec fn is_cluster_of(parcel: Parcel, cluster: Cluster) -> Bool {
  (every piece, suitors in cluster.suitors { are_suitors(parcel, piece, suitors) })
    and every number in cluster.stones {
      is_waiting(parcel, number) and every piece, _ in parcel.rough {
        if is_suggestible(parcel, number, piece) { cluster.suitors.has(piece) }
      }
    }
}

pub spec fn has_stone(found: [Cluster], number: Int) -> Bool {
  any cluster in found { cluster.stones.has(number) }
}

pub fn clusters(parcel: Parcel) -> List<Cluster> {
  claim every cluster in result { is_cluster_of(parcel, cluster) }
  claim every number: Int { has_stone(result, number) == is_waiting(parcel, number) }

  unpaired = parcel.polished.keys().filter(number => {
    parcel.polished[number].origin is none and parcel.lot_of_stone(number) is none
  })

  prove every number: Int { unpaired.has(number) == is_waiting(parcel, number) }
  var found = unpaired.map(number => Cluster { stones: [number], suitors: Map() })
  prove every at, number in unpaired { found[at].stones.has(number) }
  for piece, _ in parcel.rough {
    invariant every number: Int { has_stone(found, number) == unpaired.has(number) }
    invariant every cluster in found {
      every other, its_suitors in cluster.suitors { are_suitors(parcel, other, its_suitors) }
    }

    invariant every number in unpaired {
      every other, _ in parcel.rough {
        if not _rest.has(other) and is_suggestible(parcel, number, other) {
          go_together(found, number, other)
        }
      }
    }

    suitors = unpaired.filter(number => standing(parcel, number, piece) == :open)
    prove are_suitors(parcel, piece, suitors)
    if not suitors.is_empty() { join(edit found, piece, suitors) }
  }

  found
}

spec fn go_together(found: [Cluster], number: Int, piece: Int) -> Bool {
  every cluster in found {
    if cluster.stones.has(number) { cluster.suitors.has(piece) }
  }
}

spec fn has_entry(found: [Cluster], piece: Int, suitors: List<Int>) -> Bool {
  any cluster in found { cluster.suitors.get(piece) == suitors }
}

// Makes one cluster of all those that have a suitor of this piece.
fn join(edit found: List<Cluster>, piece: Int, suitors: List<Int>) {
  claim every number: Int { has_stone(found, number) == has_stone(old found, number) }
  claim every number in suitors { go_together(found, number, piece) }
  claim every number: Int {
    every other: Int {
      if go_together(old found, number, other) { go_together(found, number, other) }
    }
  }

  claim every cluster in found {
    every other, its_suitors in cluster.suitors {
      (other == piece and its_suitors == suitors) or has_entry(old found, other, its_suitors)
    }
  }

  var joined = Cluster { stones: [], suitors: Map() }
  before = replace(edit found, [])
  for at, cluster in before {
    invariant every number: Int {
      (has_stone(found, number) or joined.stones.has(number)) == has_stone(before[..at], number)
    }

    invariant every number in joined.stones {
      every other: Int {
        if go_together(before, number, other) { joined.suitors.has(other) }
      }
    }

    invariant every other, its_suitors in joined.suitors { has_entry(before, other, its_suitors) }

    if cluster.stones.any(number => suitors.has(number)) {
      joined.absorb(cluster)
    } else {
      found.push(cluster)
    }
  }

  joined.suitors[piece] = suitors
  found.push(joined)
}

fn Cluster.absorb(edit self, other: Cluster) {
  claim @stones == old @stones + other.stones
  claim every piece: Int {
    @suitors.get(piece) == (other.suitors.get(piece) else (old @suitors).get(piece))
  }

  @stones.extend(other.stones)
  for piece, suitors in other.suitors { @suitors[piece] = suitors }
}
