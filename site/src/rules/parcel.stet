// One parcel: what went out, what came back, and the digger's confirmed pairs and lots. Only the
// functions here can change a parcel, and a saved one is checked against its claims as it's read.
import json { Json }
import ./lot { Lot, LotRefusal, Members, arranged, consists_of, is_untouched, stays_possible }
import ./origin { are_other_kinds, could_give, could_share_piece, obstacle }
import ./stone { Cut, Stone }
import ./yields { Norms }

pub data Polished {
  stone: Stone,
  cut: Cut,
  // The rough piece that it's confirmed to be from. There's room for only one.
  origin: Int? = none,
  // The pieces that were turned down for it. It's saved under this name, so that stays.
  not_from: List<Int> = [],
} where stone.handed_back is none

// Stones are known by their numbers, which aren't reused, since they may be written on packets.
pub type Parcel {
  pub readonly rough: Map<Int, Stone> = Map(),
  pub readonly polished: Map<Int, Polished> = Map(),
  pub readonly next_rough: Int = 1,
  pub readonly next_polished: Int = 1,
  pub norms: Norms = Norms {},
  pub readonly lots: Map<Int, Lot> = Map(),
  pub readonly next_lot: Int = 1,
}
  // The stones assigned to a rough piece never outweigh it, even without what was handed back.
  // allow(slow-guard): A parcel has tens of stones.
  claim every number, piece in @rough {
    @polished.values().sum(gem => if gem.origin == number { gem.stone.weight } else { 0 })
      <= piece.net_weight()
  }
  // Every confirmed origin is a piece in this parcel that could have given the stone.
  claim every _, gem in @polished { has_possible_origin(@rough, gem) }
  claim every number, _ in @rough { number < @next_rough }
  claim every number, _ in @polished { number < @next_polished }
  // A lot's stones can be shared among its pieces, and nothing is in two lots.
  claim every _, lot in @lots { lot.is_possible(@rough, @polished) }
  // allow(slow-guard): A parcel has a few lots.
  claim are_apart(@lots)
  claim every number, _ in @lots { number < @next_lot }

pub Polished is Json
pub Parcel is Json

pub type Refusal = no_such_stone | impossible | already_paired | no_room | breaks_pair

pub fn Parcel.new() -> Parcel { Parcel {} }

pub fn rough_tag(number: Int) -> Text { "R{number}" }

pub fn polished_tag(number: Int) -> Text { "P{number}" }

fn has_possible_origin(rough: Map<Int, Stone>, gem: Polished) -> Bool {
  number = gem.origin else return true
  piece = rough.get(number) else return false
  obstacle(piece, gem.stone) is none
}

fn are_apart(lots: Map<Int, Lot>) -> Bool {
  lots.all((number, lot) => lots.all((other, it) => other == number or lot.is_apart_from(it)))
}

// The same lots have the same members, though a stone's lot may now be shared out another way.
spec fn keeps_lots(before: Map<Int, Lot>, after: Map<Int, Lot>) -> Bool {
  every number: Int {
    match (before.get(number), after.get(number)) {
      (some(was), some(now)) => have_same_members(was, now)
      (none, none) => true
      else => false
    }
  }
}

spec fn have_same_members(a: Lot, b: Lot) -> Bool {
  every it: Int {
    a.pieces.has(it) == b.pieces.has(it) and a.has_stone(it) == b.has_stone(it)
  }
}

// Nothing differs but this one polished stone, or this one piece.
spec fn differs_only_in_stone(before: Parcel, after: Parcel, number: Int) -> Bool {
  identical(after, Parcel { ..before, polished: after.polished, lots: after.lots })
    and keeps_lots(before.lots, after.lots)
    and (every other: Int {
      other == number or after.polished.get(other) == before.polished.get(other)
    })
}

spec fn differs_only_in_piece(before: Parcel, after: Parcel, number: Int) -> Bool {
  identical(after, Parcel { ..before, rough: after.rough, lots: after.lots })
    and keeps_lots(before.lots, after.lots)
    and (every other: Int {
      other == number or after.rough.get(other) == before.rough.get(other)
    })
}

// The stones that were from this piece are unpaired, and the list is otherwise the same.
spec fn frees_stones(before: Parcel, after: Parcel, piece: Int) -> Bool {
  every number: Int {
    after.polished.get(number) == before.polished.get(number).map(gem => {
      if gem.origin == piece { Polished { ..gem, origin: none } } else { gem }
    })
  }
}

// With these figures, the stone could be of one mineral with the others that are from the piece.
// This isn't a claim on the type, since a parcel that was saved without it has to stay readable.
pub spec fn matches_others(parcel: Parcel, number: Int, stone: Stone, piece: Int) -> Bool {
  every other, gem in parcel.polished {
    other == number or gem.origin != piece or could_share_piece(gem.stone, stone)
  }
}

// The weight of the stones that are confirmed to be from a piece.
pub fn Parcel.confirmed_weight(self, piece: Int) -> Int {
  // Other claims rely on this, so it's held to a definition of its own.
  claim result
    == @polished.values().filter(gem => gem.origin == piece).sum(gem => Int(gem.stone.weight))

  @polished.values().sum(gem => if gem.origin == piece { gem.stone.weight } else { 0 })
}

pub fn Parcel.stones_from(self, piece: Int) -> List<Int> {
  claim every number: Int {
    result.has(number) == (@polished.get(number)?.origin == piece)
  }

  claim result.is_empty() == (@confirmed_weight(piece) == 0)

  @polished.keys().filter(number => @polished[number].origin == piece)
}

// Whether the piece is confirmed to have given another stone, of a different mineral from this one.
pub fn Parcel.gave_other_kind(self, number: Int, stone: Stone, piece: Int) -> Bool {
  claim result == not matches_others(self, number, stone, piece)

  @polished.any((other, gem) => {
    other != number and gem.origin == piece and are_other_kinds(gem.stone, stone)
  })
}

pub fn Parcel.lot_of_piece(self, piece: Int) -> Int? {
  claim every number: Int {
    (result == number) == (@lots.get(number) is some(lot) and lot.pieces.has(piece))
  }

  for number, lot in @lots {
    if lot.pieces.has(piece) { return number }
  }

  none
}

pub fn Parcel.lot_of_stone(self, stone: Int) -> Int? {
  claim every number: Int {
    (result == number) == (@lots.get(number) is some(lot) and lot.has_stone(stone))
  }

  for number, lot in @lots {
    if lot.has_stone(stone) { return number }
  }

  none
}

pub fn Parcel.add_rough(edit self, take piece: Stone) -> ignorable Int {
  claim not (old @rough).has(result) and @rough.get(result) == piece
  claim result == old @next_rough and @next_rough == result + 1
  claim every other: Int {
    other == result or @rough.get(other) == (old @rough).get(other)
  }

  claim identical(self, Parcel { ..old self, rough: @rough, next_rough: @next_rough })

  @rough[@next_rough] = piece
  @next_rough += 1
  @next_rough - 1
}

pub fn Parcel.add_polished(edit self, take stone: Stone, cut: Cut) -> ignorable Int {
  claim not (old @polished).has(result) and @polished.get(result) == Polished { stone, cut }
  claim result == old @next_polished and @next_polished == result + 1
  claim every other: Int {
    other == result or @polished.get(other) == (old @polished).get(other)
  }

  claim identical(self, Parcel { ..old self, polished: @polished, next_polished: @next_polished })

  @polished[@next_polished] = Polished { stone, cut }
  @next_polished += 1
  @next_polished - 1
}

pub fn Parcel.confirm(edit self, number: Int, piece: Int) {
  spec is_allowed = (old @polished).get(number) is some(gem)
    and (old @rough).get(piece) is some(rough)
    and gem.origin is none
    and old @lot_of_stone(number) == old @lot_of_piece(piece)
    and could_give(rough, gem.stone)
    and matches_others(old self, number, gem.stone, piece)
    and old @confirmed_weight(piece) + gem.stone.weight <= rough.net_weight()
  claim if succeeds { is_allowed }
  claim if is_allowed and old @lot_of_stone(number) is none { succeeds }
  claim if fails { identical(self, old self) } else { @polished.get(number)?.origin == piece }
  claim if succeeds {
    @polished[number] == Polished { ..old @polished[number], origin: piece }
  }

  claim differs_only_in_stone(old self, self, number)

  rough = @rough.get(piece) else fail Refusal.no_such_stone
  gem = @polished.get(number) else fail Refusal.no_such_stone
  if gem.origin is not none { fail Refusal.already_paired }
  if @lot_of_stone(number) != @lot_of_piece(piece) { fail Refusal.impossible }
  if obstacle(rough, gem.stone) is not none { fail Refusal.impossible }
  if @gave_other_kind(number, gem.stone, piece) { fail Refusal.impossible }
  if @confirmed_weight(piece) + gem.stone.weight > rough.net_weight() { fail Refusal.no_room }

  var polished = copy @polished
  polished[number].origin = piece
  @lots = @reshared(@lot_of_stone(number), @rough, polished)
  @polished = polished
}

// The lots as they'd be with these lists, which differ inside one lot at most. It fails if that one
// would be impossible.
fn Parcel.reshared(
  self,
  changed: Int?,
  rough: Map<Int, Stone>,
  polished: Map<Int, Polished>,
) -> Map<Int, Lot> {
  proved require if changed is some(number) { @lots.has(number) }
  proved require every number, lot in @lots {
    number == changed or is_untouched(lot, @rough, @polished, rough, polished)
  }

  claim if changed is none { succeeds }
  claim if succeeds { keeps_lots(@lots, result) and are_apart(result) }
  claim if succeeds {
    every _, lot in result { lot.is_possible(rough, polished) }
  }

  prove every number, lot in @lots { number == changed or lot.is_possible(rough, polished) } by {
    if number != changed { stays_possible(lot, @rough, @polished, rough, polished) }
  }

  var lots = copy @lots
  number = changed else return lots
  lots[number] = arranged(@lots[number].members(), @lots.get(number), rough, polished)
  prove have_same_members(@lots[number], lots[number])
  lots
}

pub fn Parcel.unpair(edit self, number: Int) {
  claim @polished.get(number)
    == (old @polished).get(number).map(gem => Polished { ..gem, origin: none })
  claim differs_only_in_stone(old self, self, number)

  if edit @polished.get(number) is some(gem) { gem.origin = none }
}

pub fn Parcel.unpair_piece(edit self, piece: Int) {
  claim every _, gem in @polished { gem.origin != piece }
  claim frees_stones(old self, self, piece)
  claim identical(self, Parcel { ..old self, polished: @polished })

  numbers = @polished.keys()
  for at, number in numbers {
    invariant every other, gem in @polished { gem.origin != piece or numbers[at..].has(other) }
    invariant every other: Int {
      was = (old @polished).get(other)
      @polished.get(other) == was
        or (was is some(gem)
          and gem.origin == piece
          and @polished.get(other) == Polished { ..gem, origin: none })
    }

    if @polished.get(number)?.origin == piece { @unpair(number) }
  }
}

pub fn Parcel.turn_down(edit self, number: Int, piece: Int) {
  claim if fails {
    identical(self, old self)
  } else {
    turns_down(old self, self, number, piece, true)
  }

  claim if old @lot_of_stone(number) is none { succeeds }

  var polished = copy @polished
  if edit polished.get(number) is some(gem) and not gem.not_from.has(piece) {
    gem.not_from.push(piece)
  }

  @lots = @reshared(@lot_of_stone(number), @rough, polished)
  @polished = polished
}

pub fn Parcel.reconsider(edit self, number: Int, piece: Int) {
  claim turns_down(old self, self, number, piece, false)

  if edit @polished.get(number) is some(gem) { gem.not_from.retain(other => other != piece) }
}

// All that has changed is whether this piece is turned down for this stone.
spec fn turns_down(before: Parcel, after: Parcel, number: Int, piece: Int, is_down: Bool) -> Bool {
  differs_only_in_stone(before, after, number)
    and match (before.polished.get(number), after.polished.get(number)) {
      (some(was), some(now)) => now == Polished { ..was, not_from: now.not_from }
        and now.not_from.has(piece) == is_down
        and (every other: Int {
          other == piece or now.not_from.has(other) == was.not_from.has(other)
        })
      (none, none) => true
      else => false
    }
}

// A correction that contradicts a confirmed pair is refused, since either could be the mistake.
pub fn Parcel.correct_rough(edit self, number: Int, take piece: Stone) {
  spec is_allowed = (old @rough).has(number)
    and old @confirmed_weight(number) <= (old piece).net_weight()
    and (every _, gem in old @polished { gem.origin != number or could_give(old piece, gem.stone) })
  claim if succeeds { is_allowed }
  claim if is_allowed and old @lot_of_piece(number) is none { succeeds }
  claim if fails { identical(self, old self) } else { @rough.get(number) == piece }
  claim differs_only_in_piece(old self, self, number)

  if not @rough.has(number) { fail Refusal.no_such_stone }
  is_broken = @confirmed_weight(number) > piece.net_weight()
    or @polished.any((_, gem) => gem.origin == number and obstacle(piece, gem.stone) is not none)
  if is_broken { fail Refusal.breaks_pair }

  var rough = copy @rough
  rough[number] = piece
  @lots = @reshared(@lot_of_piece(number), rough, @polished)
  @rough = rough
}

pub fn Parcel.correct_polished(edit self, number: Int, take stone: Stone, cut: Cut) {
  spec is_allowed = (old @polished).get(number) is some(was)
    and (if was.origin is some(piece) {
      could_give(old @rough[piece], old stone)
        and matches_others(old self, number, old stone, piece)
        and old @confirmed_weight(piece) - was.stone.weight + old stone.weight
          <= old @rough[piece].net_weight()
    })

  claim if succeeds { is_allowed }
  claim if is_allowed and old @lot_of_stone(number) is none { succeeds }
  claim if fails { identical(self, old self) } else { @polished.get(number)?.stone == stone }

  // It keeps its origin, and the pieces that were turned down for it.
  claim if succeeds {
    @polished[number] == Polished { ..old @polished[number], stone, cut }
  }

  claim differs_only_in_stone(old self, self, number)

  gem = @polished.get(number) else fail Refusal.no_such_stone
  if gem.origin is some(piece) {
    rough = @rough[piece]
    weight = @confirmed_weight(piece) - gem.stone.weight + stone.weight
    if weight > rough.net_weight() or obstacle(rough, stone) is not none {
      fail Refusal.breaks_pair
    }

    if @gave_other_kind(number, stone, piece) { fail Refusal.breaks_pair }
  }

  var polished = copy @polished
  polished[number] = Polished { ..copy gem, stone, cut }
  @lots = @reshared(@lot_of_stone(number), @rough, polished)
  @polished = polished
}

// A lot that has the piece is broken up.
pub fn Parcel.remove_rough(edit self, number: Int) {
  claim not @rough.has(number) and frees_stones(old self, self, number)
  claim every other: Int {
    other == number or @rough.get(other) == (old @rough).get(other)
  }

  claim every lot: Int {
    @lots.get(lot) == if old @lot_of_piece(number) == lot { none } else { (old @lots).get(lot) }
  }

  claim identical(self, Parcel { ..old self, rough: @rough, polished: @polished, lots: @lots })

  if @lot_of_piece(number) is some(lot) { @break_up(lot) }
  @unpair_piece(number)
  @rough.retain((other, _) => other != number)
}

// The stone leaves its lot, which is broken up if it has no other.
pub fn Parcel.remove_polished(edit self, number: Int) {
  claim not @polished.has(number)
  claim every other: Int {
    other == number or @polished.get(other) == (old @polished).get(other)
  }

  claim every lot: Int { loses_stone((old @lots).get(lot), @lots.get(lot), number) }
  claim identical(self, Parcel { ..old self, polished: @polished, lots: @lots })

  @unpair(number)
  @leave_lot(number)
  spec before = @polished
  @polished.retain((other, _) => other != number)
  prove every _, lot in @lots { lot.is_possible(@rough, @polished) } by {
    stays_possible(lot, @rough, before, @rough, @polished)
  }
}

fn Parcel.leave_lot(edit self, stone: Int) {
  proved require @polished.get(stone)?.origin is none
  claim every lot: Int { loses_stone((old @lots).get(lot), @lots.get(lot), stone) }
  claim identical(self, Parcel { ..old self, lots: @lots })

  number = @lot_of_stone(stone) else return
  if @lots[number].stones().all(it => it == stone) { return @break_up(number) }
  rest = @lots[number].without(stone, @rough, @polished)
  prove every other, lot in @lots {
    other == number or (lot.is_apart_from(rest) and rest.is_apart_from(lot))
  }

  @lots[number] = rest
}

spec fn loses_stone(before: read Lot?, after: read Lot?, stone: Int) -> Bool {
  match (before, after) {
    (some(was), some(now)) => every it: Int {
      now.pieces.has(it) == was.pieces.has(it)
        and now.has_stone(it) == (was.has_stone(it) and it != stone)
    }
    (some(was), none) => every it: Int { was.has_stone(it) == (it == stone) }
    (none, now) => now is none
  }
}

// What the lot with this number would be if it had these members, whether or not it's been made.
fn Parcel.build_lot(self, number: Int, members: Members) -> Lot {
  claim if succeeds {
    result.is_possible(@rough, @polished) and consists_of(result, members)
  }

  claim if succeeds {
    every other, lot in @lots {
      other == number or (lot.is_apart_from(result) and result.is_apart_from(lot))
    }
  }

  for other, lot in @lots {
    invariant every done, it in @lots {
      _rest.has(done) or done == number or not overlaps(members, it)
    }

    if other != number and overlaps(members, lot) { fail LotRefusal.taken(other) }
  }

  arranged(members, @lots.get(number), @rough, @polished)
}

fn overlaps(members: Members, lot: Lot) -> Bool {
  members.pieces.any(it => lot.pieces.has(it)) or members.stones.any(it => lot.has_stone(it))
}

// Why the lot with this number couldn't have these members. A new lot's number is `next_lot`.
pub fn Parcel.refusal_of(self, number: Int, members: Members) -> LotRefusal? {
  _ = @build_lot(number, members) catch refusal { return refusal }
  none
}

// No pair is made or undone, and every other lot stays as it was.
spec fn differs_only_in_lot(before: Parcel, after: Parcel, number: Int) -> Bool {
  identical(after, Parcel { ..before, lots: after.lots, next_lot: after.next_lot })
    and (every other: Int {
      other == number or after.lots.get(other) == before.lots.get(other)
    })
}

pub fn Parcel.make_lot(edit self, members: Members) -> ignorable Int {
  claim succeeds == (old @refusal_of(@next_lot, members) is none)
  claim if fails { identical(self, old self) } else { consists_of(@lots[result], members) }
  claim if succeeds {
    result == old @next_lot
      and @next_lot == result + 1
      and differs_only_in_lot(old self, self, result)
  }

  lot = @build_lot(@next_lot, members)
  @lots[@next_lot] = lot
  @next_lot += 1
  @next_lot - 1
}

pub fn Parcel.change_lot(edit self, number: Int, members: Members) {
  claim if fails { identical(self, old self) } else { consists_of(@lots[number], members) }
  claim differs_only_in_lot(old self, self, number) and @next_lot == old @next_lot

  if not @lots.has(number) { fail LotRefusal.no_such_lot }
  lot = @build_lot(number, members)
  @lots[number] = lot
}

pub fn Parcel.add_to_lot(edit self, number: Int, stone: Int) {
  claim if fails { identical(self, old self) } else { @lot_of_stone(stone) == number }
  claim differs_only_in_lot(old self, self, number)

  lot = @lots.get(number) else fail LotRefusal.no_such_lot
  @change_lot(number, lot.members().with_stone(stone))
}

pub fn Parcel.break_up(edit self, number: Int) {
  claim not @lots.has(number)
  claim differs_only_in_lot(old self, self, number) and @next_lot == old @next_lot

  @lots.retain((other, _) => other != number)
}
