// Which rough pieces a polished stone can't have come from. Cutting only takes material away, so a
// stone never gains weight, grows or turns into another mineral. Color rules nothing out, because
// heat can change it and one crystal can hold two colors.
import ./stone { Dimensions, Stone }

// Half a millimeter is allowed for measuring a lumpy pebble by hand. Weight has no such allowance.
pub const gauge_slack = 50

pub type Obstacle = other_kind | too_heavy | too_large

pub fn obstacle(rough: Stone, polished: Stone) -> Obstacle? {
  claim (result is none) == could_give(rough, polished)
  claim if result == :other_kind { rough.kind != polished.kind }
  claim if result == :too_heavy { polished.weight > rough.net_weight() }
  claim if result == :too_large { rough.size is not none and polished.size is not none }

  if are_other_kinds(rough, polished) { return :other_kind }
  if polished.weight > rough.net_weight() { return :too_heavy }
  if overhang(rough, polished) > gauge_slack { return :too_large }
  none
}

pub fn are_other_kinds(a: Stone, b: Stone) -> Bool {
  a.kind != b.kind and a.kind != :unknown and b.kind != :unknown
}

// The rule for an obstacle, as the claims state it.
pub spec fn could_give(rough: Stone, polished: Stone) -> Bool {
  polished.weight <= rough.net_weight()
    and (rough.kind == polished.kind or rough.kind == :unknown or polished.kind == :unknown)
    and (if rough.size is some(outer) and polished.size is some(inner) {
      inner.length <= outer.length + 50
        and inner.width <= outer.width + 50
        and inner.depth <= outer.depth + 50
    } else {
      true
    })
}

// A piece is one mineral, even if the digger isn't sure which, so all of its stones are too.
pub spec fn could_share_piece(first: Stone, second: Stone) -> Bool {
  first.kind == second.kind or first.kind == :unknown or second.kind == :unknown
}

// How far the stone would stick out of the piece at the worst. It's 0 if either wasn't measured.
pub fn overhang(rough: Stone, polished: Stone) -> Int {
  outer = rough.size else return 0
  inner = polished.size else return 0
  max(inner.length - outer.length, max(inner.width - outer.width, inner.depth - outer.depth))
}

// Whether one straight saw cut could leave a block for each stone. Clever sawing can do better, so
// this only counts against a pairing, and never rules one out.
pub fn fit_side_by_side(rough: Dimensions, first: Dimensions, second: Dimensions) -> Bool {
  turns(rough).any(block => {
    (thinnest_slice(block, first), thinnest_slice(block, second)) is (some(a), some(b))
      and a + b <= block.along + gauge_slack
  })
}

// A stone as it lies under the saw: the way that's divided, and the two ways across the cut.
data Turn { along: Int, wide: Int, narrow: Int }

fn turns(size: Dimensions) -> List<Turn> {
  [
    Turn { along: size.length, wide: size.width, narrow: size.depth },
    Turn { along: size.width, wide: size.length, narrow: size.depth },
    Turn { along: size.depth, wide: size.length, narrow: size.width },
  ]
}

fn thinnest_slice(block: Turn, stone: Dimensions) -> Int? {
  turns(stone)
    .filter(it => it.wide <= block.wide + gauge_slack and it.narrow <= block.narrow + gauge_slack)
    .map(it => it.along)
    .min()
}
