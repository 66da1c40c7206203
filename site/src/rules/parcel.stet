// One parcel: what went out, what came back, and the pairs that the digger has confirmed. Only the
// functions here can change a parcel, and a saved one is checked against its claims as it's read.
import json { Json }
import ./origin { are_other_kinds, could_give, could_share_piece, obstacle }
import ./stone { Cut, Stone }
import ./yields { Norms }

pub data Polished {
  stone: Stone,
  cut: Cut,
  // The rough piece that it's confirmed to be from. There's room for only one.
  origin: Int? = none,
  // The pieces that the digger says it isn't from.
  not_from: List<Int> = [],
}

// Stones are known by their numbers, which aren't reused, since they may be written on packets.
pub type Parcel {
  pub readonly rough: Map<Int, Stone> = Map(),
  pub readonly polished: Map<Int, Polished> = Map(),
  pub readonly next_rough: Int = 1,
  pub readonly next_polished: Int = 1,
  pub norms: Norms = Norms {},
}
  // The stones assigned to a rough piece never outweigh it.
  // allow(slow-guard): A parcel has tens of stones.
  claim every number, piece in @rough {
    @polished.values().sum(gem => if gem.origin == number { gem.stone.weight } else { 0 })
      <= piece.weight
  }
  // Every confirmed origin is a piece in this parcel that could have given the stone.
  claim every _, gem in @polished { has_possible_origin(@rough, gem) }
  claim every number, _ in @rough { number < @next_rough }
  claim every number, _ in @polished { number < @next_polished }

pub Polished is Json
pub Parcel is Json

pub type Refusal = no_such_stone | impossible | already_paired | no_room | breaks_pair

pub fn Parcel.new() -> Parcel { Parcel {} }

pub fn rough_tag(number: Int) -> Text { "R{number}" }

pub fn polished_tag(number: Int) -> Text { "P{number}" }

fn has_possible_origin(rough: Map<Int, Stone>, gem: Polished) -> Bool {
  number = gem.origin else return true
  piece = rough.get(number) else return false
  obstacle(piece, gem.stone) is none
}

// Nothing differs but this one polished stone, or this one piece.
spec fn differs_only_in_stone(before: Parcel, after: Parcel, number: Int) -> Bool {
  identical(after, Parcel { ..before, polished: after.polished })
    and (every other: Int {
      other == number or after.polished.get(other) == before.polished.get(other)
    })
}

spec fn differs_only_in_piece(before: Parcel, after: Parcel, number: Int) -> Bool {
  identical(after, Parcel { ..before, rough: after.rough })
    and (every other: Int {
      other == number or after.rough.get(other) == before.rough.get(other)
    })
}

// The stones that were from this piece are unpaired, and the list is otherwise the same.
spec fn frees_stones(before: Parcel, after: Parcel, piece: Int) -> Bool {
  every number: Int {
    after.polished.get(number) == before.polished.get(number).map(gem => {
      if gem.origin == piece { Polished { ..gem, origin: none } } else { gem }
    })
  }
}

// With these figures, the stone could be of one mineral with the others that are from the piece.
// This isn't a claim on the type, since a parcel that was saved without it has to stay readable.
pub spec fn matches_others(parcel: Parcel, number: Int, stone: Stone, piece: Int) -> Bool {
  every other, gem in parcel.polished {
    other == number or gem.origin != piece or could_share_piece(gem.stone, stone)
  }
}

// The weight of the stones that are confirmed to be from a piece.
pub fn Parcel.weight_back(self, piece: Int) -> Int {
  // Other claims rely on this, so it's held to a definition of its own.
  claim result
    == @polished.values().filter(gem => gem.origin == piece).sum(gem => Int(gem.stone.weight))

  @polished.values().sum(gem => if gem.origin == piece { gem.stone.weight } else { 0 })
}

pub fn Parcel.stones_from(self, piece: Int) -> List<Int> {
  claim every number: Int {
    result.has(number) == (@polished.get(number)?.origin == piece)
  }

  claim result.is_empty() == (@weight_back(piece) == 0)

  @polished.keys().filter(number => @polished[number].origin == piece)
}

// Whether the piece is confirmed to have given another stone, of a different mineral from this one.
pub fn Parcel.gave_other_kind(self, number: Int, stone: Stone, piece: Int) -> Bool {
  claim result == not matches_others(self, number, stone, piece)

  @polished.any((other, gem) => {
    other != number and gem.origin == piece and are_other_kinds(gem.stone, stone)
  })
}

pub fn Parcel.add_rough(edit self, take piece: Stone) -> ignorable Int {
  claim not (old @rough).has(result) and @rough.get(result) == piece
  claim result == old @next_rough and @next_rough == result + 1
  claim every other: Int {
    other == result or @rough.get(other) == (old @rough).get(other)
  }

  claim identical(self, Parcel { ..old self, rough: @rough, next_rough: @next_rough })

  @rough[@next_rough] = piece
  @next_rough += 1
  @next_rough - 1
}

pub fn Parcel.add_polished(edit self, take stone: Stone, cut: Cut) -> ignorable Int {
  claim not (old @polished).has(result) and @polished.get(result) == Polished { stone, cut }
  claim result == old @next_polished and @next_polished == result + 1
  claim every other: Int {
    other == result or @polished.get(other) == (old @polished).get(other)
  }

  claim identical(self, Parcel { ..old self, polished: @polished, next_polished: @next_polished })

  @polished[@next_polished] = Polished { stone, cut }
  @next_polished += 1
  @next_polished - 1
}

pub fn Parcel.confirm(edit self, number: Int, piece: Int) {
  spec is_allowed = (old @polished).get(number) is some(gem)
    and (old @rough).get(piece) is some(rough)
    and gem.origin is none
    and could_give(rough, gem.stone)
    and matches_others(old self, number, gem.stone, piece)
    and old @weight_back(piece) + gem.stone.weight <= rough.weight
  claim succeeds == is_allowed
  claim if fails { identical(self, old self) } else { @polished.get(number)?.origin == piece }
  claim every other, gem in old @polished { other == number or @polished.get(other) == gem }
  claim if succeeds {
    @polished[number] == Polished { ..old @polished[number], origin: piece }
  }

  claim differs_only_in_stone(old self, self, number)

  rough = @rough.get(piece) else fail Refusal.no_such_stone
  gem = @polished.get(number) else fail Refusal.no_such_stone
  if gem.origin is not none { fail Refusal.already_paired }
  if obstacle(rough, gem.stone) is not none { fail Refusal.impossible }
  if @gave_other_kind(number, gem.stone, piece) { fail Refusal.impossible }
  if @weight_back(piece) + gem.stone.weight > rough.weight { fail Refusal.no_room }
  @polished[number].origin = piece
}

pub fn Parcel.unpair(edit self, number: Int) {
  claim @polished.get(number)?.origin is none
  claim @polished.get(number)
    == (old @polished).get(number).map(gem => Polished { ..gem, origin: none })
  claim differs_only_in_stone(old self, self, number)

  if edit @polished.get(number) is some(gem) { gem.origin = none }
}

pub fn Parcel.unpair_piece(edit self, piece: Int) {
  claim every _, gem in @polished { gem.origin != piece }
  claim frees_stones(old self, self, piece)
  claim identical(self, Parcel { ..old self, polished: @polished })

  numbers = @polished.keys()
  for at, number in numbers {
    invariant every other, gem in @polished { gem.origin != piece or numbers[at..].has(other) }
    invariant every other: Int {
      was = (old @polished).get(other)
      @polished.get(other) == was
        or (was is some(gem)
          and gem.origin == piece
          and @polished.get(other) == Polished { ..gem, origin: none })
    }

    if @polished.get(number)?.origin == piece { @unpair(number) }
  }
}

pub fn Parcel.set_aside(edit self, number: Int, piece: Int) {
  claim turns_down(old self, self, number, piece, true)

  if edit @polished.get(number) is some(gem) and not gem.not_from.has(piece) {
    gem.not_from.push(piece)
  }
}

pub fn Parcel.reconsider(edit self, number: Int, piece: Int) {
  claim turns_down(old self, self, number, piece, false)

  if edit @polished.get(number) is some(gem) { gem.not_from.retain(other => other != piece) }
}

// All that has changed is whether this piece is turned down for this stone.
spec fn turns_down(before: Parcel, after: Parcel, number: Int, piece: Int, is_down: Bool) -> Bool {
  differs_only_in_stone(before, after, number)
    and match (before.polished.get(number), after.polished.get(number)) {
      (some(was), some(now)) => now == Polished { ..was, not_from: now.not_from }
        and now.not_from.has(piece) == is_down
        and (every other: Int {
          other == piece or now.not_from.has(other) == was.not_from.has(other)
        })
      (none, none) => true
      else => false
    }
}

// A correction that contradicts a confirmed pair is refused, since either could be the mistake.
pub fn Parcel.correct_rough(edit self, number: Int, take piece: Stone) {
  spec is_allowed = (old @rough).has(number)
    and old @weight_back(number) <= old piece.weight
    and (every _, gem in old @polished { gem.origin != number or could_give(old piece, gem.stone) })
  claim succeeds == is_allowed
  claim if fails { identical(self, old self) } else { @rough.get(number) == piece }
  claim differs_only_in_piece(old self, self, number)

  if not @rough.has(number) { fail Refusal.no_such_stone }
  is_broken = @weight_back(number) > piece.weight
    or @polished.any((_, gem) => gem.origin == number and obstacle(piece, gem.stone) is not none)
  if is_broken { fail Refusal.breaks_pair }
  @rough[number] = piece
}

pub fn Parcel.correct_polished(edit self, number: Int, take stone: Stone, cut: Cut) {
  spec is_allowed = (old @polished).get(number) is some(was)
    and (if was.origin is some(piece) {
      could_give(old @rough[piece], old stone)
        and matches_others(old self, number, old stone, piece)
        and old @weight_back(piece) - was.stone.weight + old stone.weight
          <= old @rough[piece].weight
    })

  claim succeeds == is_allowed
  claim if fails { identical(self, old self) } else { @polished.get(number)?.stone == stone }

  // It keeps its origin, and the pieces that were turned down for it.
  claim if succeeds {
    @polished[number] == Polished { ..old @polished[number], stone, cut }
  }

  claim differs_only_in_stone(old self, self, number)

  gem = @polished.get(number) else fail Refusal.no_such_stone
  if gem.origin is some(piece) {
    rough = @rough[piece]
    weight = @weight_back(piece) - gem.stone.weight + stone.weight
    if weight > rough.weight or obstacle(rough, stone) is not none { fail Refusal.breaks_pair }
    if @gave_other_kind(number, stone, piece) { fail Refusal.breaks_pair }
  }

  @polished[number] = Polished { ..copy gem, stone, cut }
}

pub fn Parcel.remove_rough(edit self, number: Int) {
  claim not @rough.has(number) and frees_stones(old self, self, number)
  claim every other: Int {
    other == number or @rough.get(other) == (old @rough).get(other)
  }

  claim identical(self, Parcel { ..old self, rough: @rough, polished: @polished })

  @unpair_piece(number)
  @rough.retain((other, _) => other != number)
}

pub fn Parcel.remove_polished(edit self, number: Int) {
  claim not @polished.has(number) and differs_only_in_stone(old self, self, number)

  @polished.retain((other, _) => other != number)
}
