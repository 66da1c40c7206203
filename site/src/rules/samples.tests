// Short ways for tests to describe stones.
import ./measures { Length, Weight }
import ./parcel { Parcel }
import ./stone { Color, Dimensions, Kind, Stone }

pub fn gem(weight: Weight, color: Color = :blue, kind: Kind = :corundum) -> Stone {
  Stone { kind, color, weight, size: none }
}

pub fn sized(weight: Weight, a: Length, b: Length, c: Length) -> Stone {
  Stone { ..gem(weight), size: Dimensions(a, b, c) }
}

// The stones are numbered from 1 in the order given, and the polished ones are faceted.
pub fn parcel_of(rough: [Stone], polished: [Stone]) -> Parcel {
  var parcel = Parcel()
  for piece in rough { parcel.add_rough(piece) }
  for stone in polished { parcel.add_polished(stone, :oval) }
  parcel
}
