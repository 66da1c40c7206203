// How far a story about one rough piece strays from ordinary cutting, in points of doubt. The
// points only put stories in order. They aren't odds, and the page never shows them.
import ./origin { fit_side_by_side, overhang }
import ./parcel { Polished }
import ./stone { Color, Stone }
import ./yields { Band, Norms, spares_handed_back, yield_of }

// Two arrangements that are this close are equally plausible. Each point of evidence below is worth
// more, so any one of them can tell two arrangements apart.
pub const tie_margin = 5

pub const no_origin_doubt = 20
const no_stone_doubt = 20
const sawing_doubt = 8
const cramped_doubt = 12
const snug_doubt = 7
const color_shift_doubt = 7

// These are reached at yields of 0% and 100%. A tiny stone is still more believable than no link at
// all, but one that lost almost nothing is less so.
const lowest_yield_doubt = 30
const highest_yield_doubt = 60

pub type ColorMatch = same | near | far

// Colors that shade into each other, or that cutting or heating commonly moves between.
table leans_toward(from: Color, to: Color) -> Bool {
  :milky  | :blue or :yellow or :orange or :pink or :gray or :colorless => true
  :blue   | :purple or :green or :gray or :colorless => true
  :purple | :pink or :red                            => true
  :pink   | :red or :orange                          => true
  :red    | :orange or :brown                        => true
  :orange | :yellow or :brown                        => true
  :yellow | :green or :brown or :colorless           => true
  :green  | :brown                                   => true
  :gray   | :colorless                               => true
  _       | _                                        => false
}

pub fn color_match(a: Color, b: Color) -> ColorMatch {
  if a == b { :same } else if leans_toward(a, b) or leans_toward(b, a) { :near } else { :far }
}

// What a piece yielded, if it gave just these stones.
pub data Outcome { tenths: Int, band: Band }

pub fn outcome(norms: Norms, piece: Stone, gems: [Polished]) -> Outcome {
  claim spares_handed_back(
    result.tenths,
    gems.sum(gem => Int(gem.stone.weight)),
    piece.weight,
    piece.handed_back else 0,
  )

  outcome_of(norms, piece.net_weight(), gems)
}

pub fn outcome_of(norms: Norms, weight_out: Int, gems: [Polished]) -> Outcome {
  require not gems.is_empty()
  claim spares_handed_back(result.tenths, gems.sum(gem => Int(gem.stone.weight)), weight_out, 0)

  var band = norms.band(gems[0].cut)
  for gem in gems { band = band.joined(norms.band(gem.cut)) }
  Outcome { tenths: yield_of(gems.sum(gem => Int(gem.stone.weight)), weight_out), band }
}

// What the claims mean by a low yield.
pub spec fn is_below_range(outcome: Outcome) -> Bool { outcome.tenths < outcome.band.low * 10 }

pub fn Outcome.is_low(self) -> Bool {
  claim result == is_below_range(self)

  @band.level(@tenths) == :low
}

pub fn Outcome.distance_from_middle(self) -> Int { (@tenths - (@band.low + @band.high) * 5).abs() }

// Every yield in the usual range is as good as any other, since a cutter's choices move it that
// much.
fn Outcome.doubt(self) -> Int {
  (low, high) = (@band.low * 10, @band.high * 10)
  match @band.level(@tenths) {
    :low => lowest_yield_doubt * (low - @tenths) / low
    :ordinary => 0
    :high => highest_yield_doubt * (@tenths - high) / (1000 - high)
  }
}

pub fn is_snug(piece: Stone, stone: Stone) -> Bool { overhang(piece, stone) > 0 }

pub fn is_cramped(piece: Stone, first: Stone, second: Stone) -> Bool {
  (piece.size, first.size, second.size) is (some(block), some(a), some(b))
    and not fit_side_by_side(block, a, b)
}

// The doubt that a piece gave these stones and no others.
pub fn doubt_of(norms: Norms, piece: Stone, gems: [Polished]) -> Int {
  if gems.is_empty() { return no_stone_doubt }

  var doubt = outcome(norms, piece, gems).doubt()
  doubt += color_shift_doubt * gems.count(gem => gem.stone.color != piece.color)
  doubt += snug_doubt * gems.count(gem => is_snug(piece, gem.stone))
  if gems is [first, second] {
    doubt += sawing_doubt
    if is_cramped(piece, first.stone, second.stone) { doubt += cramped_doubt }
  }

  doubt
}
