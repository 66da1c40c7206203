// A stone as it's being typed, and what's wrong with it.
import unicode
import ./measures {
  Length, Weight, carats, millimeters, read_hundredths, read_length, read_weight, two_places,
}
import ./stone { Color, Cut, Dimensions, Kind, Stone }

pub data Draft {
  weight: Text = "",
  kind: Kind = :corundum,
  color: Color = :blue,
  cut: Cut = :oval,
  length: Text = "",
  width: Text = "",
  depth: Text = "",
  note: Text = "",
  handed_back: Text = "",
}

pub table Mistake      | message: Str {
  weight               | "Give the weight in carats, with at most two decimal places, such as 3.25."
  part_size            | "Give all three measurements, or leave all three blank."
  size                 | "Give each measurement in millimeters, from 0.01 to 999.99, such as 8.4."
  handed_back          | "Give what was handed back in carats, with at most two decimal places, or leave it blank."
  too_much_handed_back | "What was handed back can't be more than the piece's own weight."
}

pub fn draft_of(stone: Stone, cut: Cut) -> Draft {
  var draft = Draft {
    weight: two_places(stone.weight),
    kind: stone.kind,
    color: stone.color,
    cut,
    note: stone.note,
    handed_back: stone.handed_back.map(it => two_places(it)) else "",
  }

  if stone.size is some(size) {
    draft.length = millimeters(size.length)
    draft.width = millimeters(size.width)
    draft.depth = millimeters(size.depth)
  }

  draft
}

// Stones of a kind tend to be entered together, so the next draft starts with the same choices.
pub fn Draft.next(self) -> Draft { Draft { kind: @kind, color: @color, cut: @cut } }

pub fn Draft.stone(self) -> Stone {
  weight = read_weight(@weight) else fail Mistake.weight
  handed_back = part_of(weight, @handed_back)
  Stone {
    kind: @kind,
    color: @color,
    weight,
    size: @size(),
    note: unicode.trim(@note),
    handed_back,
  }
}

// Blank or 0 means none.
fn part_of(weight: Weight, typed: Str) -> Weight? {
  if typed.is_blank() { return none }
  hundredths = read_hundredths(typed) else fail Mistake.handed_back
  if hundredths > weight { fail Mistake.too_much_handed_back }
  Weight.of(hundredths)
}

fn Draft.size(self) -> Dimensions? {
  blanks = [@length, @width, @depth].count(typed => typed.is_blank())
  if blanks == 3 { return none }
  if blanks > 0 { fail Mistake.part_size }
  Dimensions(measurement(@length), measurement(@width), measurement(@depth))
}

fn measurement(typed: Str) -> Length { read_length(typed) else fail Mistake.size }

// A slipped decimal point, or grams for carats, would quietly spoil the pairing. A real stone fills
// between an eighth and all of the box that it's measured by, so anything else gets a gentle hint.
pub fn weight_hint(stone: Stone) -> Text? {
  size = try stone.size
  solid_block = Int(size.length) * size.width * size.depth / 1000 * stone.kind.density / 200_000
  (least, most) = (solid_block / 8, solid_block + 1)
  if least <= stone.weight <= most { return none }
  comparison = if stone.weight > most { "heavy" } else { "light" }
  "{carats(stone.weight)} seems {comparison} for this size. Check the numbers, and that the weight is in carats."
}

pub fn Draft.is_blank(self) -> Bool { self == @next() }
