// A slow, plain version of the pairing, which tries every origin for every stone. It calls none of
// the real rules, so that a slip in one of them can't be in both.
import ./parcel { Parcel, Polished }
import ./stone { Color, Dimensions, Stone }

// Every stone's origin, confirmed or supposed, and the points of doubt for the whole parcel.
pub data Arrangement { origins: Map<Int, Int?>, doubt: Int }

pub fn Arrangement.stones_from(self, piece: Int) -> List<Int> {
  @origins.keys().filter(number => @origins[number] == piece)
}

pub fn arrangements(parcel: Parcel) -> List<Arrangement> {
  confirmed = Map.of(parcel.polished.keys(), number => (number, parcel.polished[number].origin))
  var all = [Arrangement { origins: confirmed, doubt: 0 }].list()
  for number, gem in parcel.polished {
    if gem.origin is not none { continue }
    for before in copy all {
      for piece, rough in parcel.rough {
        others = before.stones_from(piece).map(other => parcel.polished[other])
        if gem.not_from.has(piece) or not may_add(rough, others, gem.stone) { continue }
        var after = copy before
        after.origins[number] = piece
        all.push(after)
      }
    }
  }

  for edit it in all { it.doubt = total_doubt(parcel, it) }
  all
}

// Those within five points of the best.
pub fn plausible(all: [Arrangement]) -> List<Arrangement> {
  best = all.map(it => it.doubt).min() else return []
  all.filter(it => it.doubt <= best + 5)
}

fn may_add(rough: Stone, others: [Polished], stone: Stone) -> Bool {
  others.size < 2
    and may_add_by_hand(rough, others, stone)
    and not are_far_apart(rough.color, stone.color)
}

fn may_add_by_hand(rough: Stone, others: [Polished], stone: Stone) -> Bool {
  kinds = [rough.kind, stone.kind].list() + others.map(it => it.stone.kind)
  others.sum(it => Int(it.stone.weight)) + stone.weight + (rough.handed_back else 0) <= rough.weight
    and Set.of(kinds.filter(kind => kind != :unknown)).size <= 1
    and fits(rough, stone, 50)
}

// A low yield waits for each stone that has no origin in some plausible arrangement, if the digger
// could confirm it from the piece and hasn't turned that down.
pub fn strays_waited_for(parcel: Parcel, close: [Arrangement], piece: Int) -> List<Int> {
  confirmed = parcel.stones_from(piece)
  so_far = plain_yield(parcel, piece, confirmed)
  if confirmed.is_empty() or so_far.tenths >= so_far.low { return [] }

  others = confirmed.map(number => parcel.polished[number])
  parcel.polished.keys().filter(number => {
    gem = parcel.polished[number]
    close.any(it => it.origins[number] is none)
      and may_add_by_hand(parcel.rough[piece], others, gem.stone)
      and not gem.not_from.has(piece)
  })
}

// The parcels that this is tried on have only blue, purple and red stones.
fn are_far_apart(a: Color, b: Color) -> Bool { (a, b) is (:blue, :red) | (:red, :blue) }

fn turnings(size: Dimensions) -> List<(Int, Int, Int)> {
  (a, b, c) = (Int(size.length), Int(size.width), Int(size.depth))
  [(a, b, c), (a, c, b), (b, a, c), (b, c, a), (c, a, b), (c, b, a)]
}

fn fits(rough: Stone, stone: Stone, slack: Int) -> Bool {
  (some(outer), some(inner)) = (rough.size, stone.size) else return true
  turnings(inner).any(((x, y, z)) => {
    x <= outer.length + slack and y <= outer.width + slack and z <= outer.depth + slack
  })
}

pub fn both_fit(rough: Stone, first: Stone, second: Stone) -> Bool {
  (some(outer), some(one), some(other)) = (rough.size, first.size, second.size) else return true
  turnings(outer).any(block => turnings(one).any(a => turnings(other).any(b => {
    a.0 + b.0 <= block.0 + 50 and max(a.1, b.1) <= block.1 + 50 and max(a.2, b.2) <= block.2 + 50
  })))
}

// A yield and the usual range for it, all in tenths of a percent.
pub data PlainYield { tenths: Int, low: Int, high: Int }

pub fn plain_yield(parcel: Parcel, piece: Int, stones: [Int]) -> PlainYield {
  joint_yield(parcel, [piece], stones)
}

pub fn joint_yield(parcel: Parcel, pieces: [Int], stones: [Int]) -> PlainYield {
  var polished = 0, low = 1000, high = 0
  for number in stones {
    gem = parcel.polished[number]
    band = if gem.cut == :cabochon { parcel.norms.cabochon } else { parcel.norms.faceted }
    polished += gem.stone.weight
    (low, high) = (min(low, band.low * 10), max(high, band.high * 10))
  }

  out = pieces.sum(piece => Int(parcel.rough[piece].weight))
    - pieces.sum(piece => Int(parcel.rough[piece].handed_back else 0))
  PlainYield { tenths: (polished * 10_000 / out + 5) / 10, low, high }
}

fn total_doubt(parcel: Parcel, arrangement: Arrangement) -> Int {
  20 * arrangement.origins.count((_, origin) => origin is none)
    + parcel.rough.keys().sum(piece => piece_doubt(parcel, piece, arrangement.stones_from(piece)))
}

fn piece_doubt(parcel: Parcel, piece: Int, numbers: [Int]) -> Int {
  if numbers.is_empty() { return 20 }

  PlainYield { tenths, low, high } = plain_yield(parcel, piece, numbers)
  var doubt = 30 * max(low - tenths, 0) / low + 60 * max(tenths - high, 0) / (1000 - high)
  (rough, stones) = (parcel.rough[piece], numbers.map(number => parcel.polished[number].stone))
  for stone in stones {
    if stone.color != rough.color { doubt += 7 }
    if not fits(rough, stone, 0) { doubt += 7 }
  }

  if stones is [first, second] {
    doubt += if both_fit(rough, first, second) { 8 } else { 20 }
  }

  doubt
}

// Whether these stones could all be confirmed from these pieces at once, with the confirmed pairs
// kept whole and none used that was turned down.
pub fn could_be_lot(parcel: Parcel, pieces: [Int], stones: [Int]) -> Bool {
  pieces.size >= 2
    and not stones.is_empty()
    and pieces.all(piece => parcel.rough.has(piece))
    and stones.all(number => parcel.polished.has(number))
    and parcel.polished.all((number, gem) => {
      stones.has(number) or not pieces.any(piece => gem.origin == piece)
    })
    and could_go_on(parcel, pieces, stones, [])
}

// `chosen` has a piece for each of the first stones.
fn could_go_on(parcel: Parcel, pieces: [Int], stones: [Int], chosen: List<Int>) -> Bool {
  gem = parcel.polished[stones.get(chosen.size) else return true]
  pieces.any(piece => {
    others = List
      .filled_by(chosen.size, at => at)
      .filter(at => chosen[at] == piece)
      .map(at => parcel.polished[stones[at]])
    (gem.origin else piece) == piece
      and not gem.not_from.has(piece)
      and may_add_by_hand(parcel.rough[piece], others, gem.stone)
      and could_go_on(parcel, pieces, stones, chosen + [piece])
  })
}

// Those of a lot's pieces that one of its stones is confirmed from, or could be by itself.
pub fn possible_origins(parcel: Parcel, pieces: [Int], number: Int) -> List<Int> {
  gem = parcel.polished[number]
  if gem.origin is some(piece) { return [piece] }
  pieces.filter(piece => {
    others = parcel.polished.values().filter(it => it.origin == piece)
    not gem.not_from.has(piece) and may_add_by_hand(parcel.rough[piece], others, gem.stone)
  })
}
