// Short ways for tests to describe stones.
import ./measures { Length, Weight }
import ./stone { Color, Dimensions, Kind, Stone }

pub fn gem(weight: Weight, color: Color = :blue, kind: Kind = :corundum) -> Stone {
  Stone { kind, color, weight, size: none }
}

pub fn sized(weight: Weight, a: Length, b: Length, c: Length) -> Stone {
  Stone { ..gem(weight), size: Dimensions(a, b, c) }
}
