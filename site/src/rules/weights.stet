// The total weights of any of a parcel's pieces or stones, given by their numbers.
import ./parcel { Parcel }

pub fn weight_out(parcel: Parcel, pieces: [Int]) -> Int {
  pieces.sum(piece => Int(parcel.rough[piece].weight))
}

pub fn weight_handed_back(parcel: Parcel, pieces: [Int]) -> Int {
  pieces.sum(piece => Int(parcel.rough[piece].handed_back else 0))
}

// What stayed with the cutter, which is the weight that a yield is a share of.
pub fn weight_kept(parcel: Parcel, pieces: [Int]) -> Int {
  weight_out(parcel, pieces) - weight_handed_back(parcel, pieces)
}

pub fn weight_polished(parcel: Parcel, stones: [Int]) -> Int {
  stones.sum(number => Int(parcel.polished[number].stone.weight))
}
