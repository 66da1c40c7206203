// What a digger can tell about a stone with a scale, a gauge and his own eyes.
import json { Json }
import ./measures { Length, Weight, carats, millimeters }

// A kind is a mineral, which cutting can't change. So ruby, sapphire and geuda are one kind.
// Its density is the most that's usual, in hundredths of a gram for each cubic centimeter.
pub table Kind | label: Str            | noun: Str     | density: Int {
  corundum     | "Sapphire or ruby"    | "sapphire"    | 405
  spinel       | "Spinel"              | "spinel"      | 365
  chrysoberyl  | "Chrysoberyl"         | "chrysoberyl" | 375
  garnet       | "Garnet"              | "garnet"      | 430
  tourmaline   | "Tourmaline"          | "tourmaline"  | 325
  zircon       | "Zircon"              | "zircon"      | 475
  topaz        | "Topaz"               | "topaz"       | 360
  beryl        | "Aquamarine or beryl" | "beryl"       | 290
  quartz       | "Quartz or amethyst"  | "quartz"      | 266
  moonstone    | "Moonstone"           | "moonstone"   | 262
  unknown      | "Not sure"            | "stone"       | 600
}

pub table Color | label: Str {
  blue          | "Blue"
  purple        | "Purple"
  pink          | "Pink"
  red           | "Red"
  orange        | "Orange"
  yellow        | "Yellow"
  green         | "Green"
  brown         | "Brown"
  gray          | "Gray"
  colorless     | "Colorless"
  milky         | "Milky, as geuda"
}

pub table Cut | label: Str {
  oval        | "Oval"
  round       | "Round"
  cushion     | "Cushion"
  pear        | "Pear"
  step        | "Step cut"
  cabochon    | "Cabochon"
}

pub data Dimensions { length: Length, width: Length, depth: Length }
  where length >= width and width >= depth

pub data Stone {
  kind: Kind,
  color: Color,
  weight: Weight,
  size: Dimensions?,
  note: Text = "",
  // The part of a rough piece's weight that the cutter gave back uncut.
  handed_back: Weight? = none,
} where (handed_back else 0) <= weight

pub Kind is Json
pub Color is Json
pub Cut is Json
pub Dimensions is Json
pub Stone is Json

// A stone can be turned any way in the hand, so its measurements may come in any order.
pub fn Dimensions.new(a: Length, b: Length, c: Length) -> Dimensions {
  claim is_permutation([result.length, result.width, result.depth], [a, b, c])

  Dimensions {
    length: max(a, max(b, c)),
    width: max(min(a, b), min(max(a, b), c)),
    depth: min(a, min(b, c)),
  }
}

pub fn Dimensions.text(self) -> Text {
  "{millimeters(@length)} × {millimeters(@width)} × {millimeters(@depth)} mm"
}

// What a rough piece counts as weighing, in pairing and in yields.
pub fn Stone.net_weight(self) -> Int {
  // Other claims rely on this, so it's held to a definition of its own.
  claim result >= 0 and result + (@handed_back else 0) == @weight

  @weight - (@handed_back else 0)
}

pub fn Stone.is_handed_back_whole(self) -> Bool { @handed_back == @weight }

// What the trade would call it, such as "blue sapphire" or "ruby".
pub fn Stone.name(self) -> Text {
  match (@kind, @color) {
    (:corundum, :red) => "ruby"
    (:corundum, :milky) => "geuda"
    else => "{@color.name} {@kind.noun}"
  }
}

pub fn Stone.summary(self) -> Text { "{carats(@weight)} {@name()}" }
