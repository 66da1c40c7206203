// A lot says that these stones came from among these pieces, and that the pieces gave no others. It
// doesn't say which gave which, and some of the pieces may have given nothing.
import json { Json }
import ./origin { are_other_kinds, obstacle }
import ./parcel { Polished, polished_tag, rough_tag }
import ./sharing { Claimant, Unshared, max_exact_stones, share_out }
import ./stone { Stone }
import ./wording { listed_briefly }

pub type Lot {
  pub readonly pieces: Set<Int>,
  // One way that it could have happened, with a piece for each stone. It's saved so that a lot can
  // be checked without a search, and private so that it can't be shown or taken for a pair.
  sharing: Map<Int, Int>,
}

pub Lot is Json

// What the digger has ticked.
pub data Members { pieces: List<Int>, stones: List<Int> }

pub fn Members.with_stone(self, number: Int) -> Members {
  Members { ..self, stones: @stones + [number] }
}

pub fn Members.pieces_text(self) -> Text { listed_briefly(@pieces, rough_tag) }

pub fn Members.stones_text(self) -> Text { listed_briefly(@stones, polished_tag) }

pub fn Members.counts(self) -> Text {
  "{@pieces.size.with_noun("piece", "pieces")}, {@stones.size.with_noun("stone", "stones")}"
}

pub type LotRefusal =
  | no_such_lot
  | not_listed
  | too_few
  | taken(lot: Int)
  | splits_pair(stone: Int, piece: Int)
  | turned_down_pair(stone: Int, piece: Int)
  | no_piece_for(stone: Int)
  | too_heavy
  | no_way
  | undecided

pub fn LotRefusal.reason(self) -> Text {
  match self {
    :no_such_lot => "That lot has already been broken up."
    :not_listed => "One of these is no longer on the list."
    :too_few => "A lot needs two or more pieces, and one or more stones."
    :taken(lot) => "One of these is already in {lot_tag(lot)}, and nothing can be in two lots."
    :splits_pair(stone, piece) => "{polished_tag(stone)} is confirmed from {rough_tag(piece)}, so a lot has to have both or neither."
    :turned_down_pair(stone, piece) => "In a lot, {rough_tag(piece)} can't be both confirmed and turned down for {polished_tag(stone)}."
    :no_piece_for(stone) =>
      "Each of the lot's pieces would be ruled out or turned down for {polished_tag(stone)}."
    :too_heavy => "The lot's stones would weigh more than its pieces."
    :no_way => "The lot's stones wouldn't all fit. However they were shared out, a piece would be outweighed or would give two minerals."
    :undecided => "With more than {max_exact_stones} unpaired stones in the lot, the page couldn't tell whether they would all fit its pieces."
  }
}

pub fn lot_tag(number: Int) -> Text { "L{number}" }

pub fn Lot.has_stone(self, number: Int) -> Bool { @sharing.has(number) }

pub fn Lot.stones(self) -> List<Int> { @sharing.keys() }

pub fn Lot.members(self) -> Members { Members { pieces: @pieces.keys(), stones: @stones() } }

pub spec fn consists_of(lot: Lot, members: Members) -> Bool {
  every number: Int {
    lot.pieces.has(number) == members.pieces.has(number)
      and lot.has_stone(number) == members.stones.has(number)
  }
}

pub fn Lot.is_apart_from(self, other: Lot) -> Bool {
  claim result == every it: Int {
    not (@pieces.has(it) and other.pieces.has(it)) and not (@has_stone(it) and other.has_stone(it))
  }

  not @pieces.has_any(other.pieces) and not @sharing.any((number, _) => other.has_stone(number))
}

// Every stone could be confirmed at once from the piece that it's shared to.
pub fn Lot.is_possible(self, rough: Map<Int, Stone>, polished: Map<Int, Polished>) -> Bool {
  @pieces.size >= 2
    and not @sharing.is_empty()
    and @pieces.all(piece => {
      rough.get(piece) is some(it) and @weight_shared(polished, piece) <= it.net_weight()
    })
    and @sharing.all((number, piece) => {
      @pieces.has(piece)
        and polished.get(number) is some(gem)
        and rough.get(piece) is some(it)
        and may_be_from(gem, piece, it)
    })
    and @sharing.all((number, piece) => @sharing.all((other, its_piece) => {
      its_piece != piece or not are_other_kinds(polished[number].stone, polished[other].stone)
    }))
    and not polished.any((number, gem) => {
      gem.origin is some(piece) and @pieces.has(piece) and not @sharing.has(number)
    })
}

fn Lot.weight_shared(self, polished: Map<Int, Polished>, piece: Int) -> Int {
  @sharing.entry_list().sum(share => weight_from(share, piece, polished))
}

fn weight_from(share: MapEntry<Int, Int>, piece: Int, polished: Map<Int, Polished>) -> Int {
  if share.value == piece and polished.get(share.key) is some(gem) { gem.stone.weight } else { 0 }
}

fn may_be_from(gem: Polished, piece: Int, rough: Stone) -> Bool {
  (gem.origin is none or gem.origin == piece)
    and not gem.not_from.has(piece)
    and obstacle(rough, gem.stone) is none
}

// The new lists differ from the old only outside the lot, and pair nothing new with its pieces.
pub spec fn is_untouched(
  lot: Lot,
  rough: Map<Int, Stone>,
  polished: Map<Int, Polished>,
  new_rough: Map<Int, Stone>,
  new_polished: Map<Int, Polished>,
) -> Bool {
  (every piece in lot.pieces { new_rough.get(piece) == rough.get(piece) })
    and (every number, _ in lot.sharing { new_polished.get(number) == polished.get(number) })
    and every number, gem in new_polished {
      if gem.origin is some(piece) and lot.pieces.has(piece) { lot.has_stone(number) }
    }
}

pub proof fn stays_possible(
  lot: Lot,
  rough: Map<Int, Stone>,
  polished: Map<Int, Polished>,
  new_rough: Map<Int, Stone>,
  new_polished: Map<Int, Polished>,
) {
  require lot.is_possible(rough, polished)
    and is_untouched(lot, rough, polished, new_rough, new_polished)
  claim lot.is_possible(new_rough, new_polished)

  // Each piece's share adds up the same stones as before.
  prove every piece in lot.pieces {
    lot.weight_shared(new_polished, piece) == lot.weight_shared(polished, piece)
  } by {
    sum_same(
      lot.sharing.entry_list(),
      it => weight_from(it, piece, new_polished),
      it => weight_from(it, piece, polished),
    )
  }
}

// Makes a lot of these members, starting from the way that an earlier version of it was shared.
pub fn arranged(
  members: Members,
  earlier: read Lot?,
  rough: Map<Int, Stone>,
  polished: Map<Int, Polished>,
) -> Lot {
  claim if succeeds {
    result.is_possible(rough, polished) and consists_of(result, members)
  }

  is_listed = members.pieces.all(it => rough.has(it)) and members.stones.all(it => polished.has(it))
  if not is_listed { fail LotRefusal.not_listed }
  pieces = rough.keys().filter(piece => members.pieces.has(piece))
  stones = polished.keys().filter(number => members.stones.has(number))
  prove every it: Int { pieces.has(it) == members.pieces.has(it) }
  prove every it: Int { stones.has(it) == members.stones.has(it) }
  if pieces.size < 2 or stones.is_empty() { fail LotRefusal.too_few }
  if pair_in_the_way(members, polished) is some(refusal) { fail refusal }

  gems = stones.map(number => {
    gem = polished[number]
    options = List
      .filled_by(pieces.size, at => at)
      .filter(at => may_be_from(gem, pieces[at], rough[pieces[at]]))
    if options.is_empty() { fail LotRefusal.no_piece_for(number) }
    last = if earlier?.sharing.get(number) is some(piece) { pieces.find(piece) } else { none }
    Claimant { weight: gem.stone.weight, kind: gem.stone.kind, options, last }
  })

  weights = pieces.map(piece => rough[piece].net_weight())
  if gems.sum(gem => gem.weight) > weights.sum() { fail LotRefusal.too_heavy }
  places = share_out(weights, gems) catch why {
    fail if why == :no_way { LotRefusal.no_way } else { LotRefusal.undecided }
  }

  var lot = Lot { pieces: Set.of(pieces), sharing: Map() }
  for index, number in stones {
    invariant every other: Int { lot.sharing.has(other) == stones[..index].has(other) }

    lot.sharing[number] = pieces[places[index]]
  }

  if not lot.is_possible(rough, polished) { panic("the search proposed a way that doesn't work") }
  lot
}

fn pair_in_the_way(members: Members, polished: Map<Int, Polished>) -> LotRefusal? {
  for number, gem in polished {
    piece = gem.origin else continue
    is_in = members.stones.has(number)
    if is_in != members.pieces.has(piece) { return :splits_pair(number, piece) }
    if is_in and gem.not_from.has(piece) { return :turned_down_pair(number, piece) }
  }

  none
}

// Taking out an unpaired stone needs no search, so it's never refused.
pub fn Lot.without(self, stone: Int, rough: Map<Int, Stone>, polished: Map<Int, Polished>) -> Lot {
  proved require @is_possible(rough, polished) and polished.get(stone)?.origin is none
  proved require any number in @stones() { number != stone }
  claim result.is_possible(rough, polished) and identical(result.pieces, @pieces)
  claim every number: Int {
    result.has_stone(number) == (@has_stone(number) and number != stone)
  }

  rest = Lot { ..self, sharing: @sharing.filter((number, _) => number != stone) }
  prove every number: Int {
    rest.sharing.get(number) == if number == stone { none } else { @sharing.get(number) }
  }

  prove every piece in @pieces {
    rest.weight_shared(polished, piece) <= @weight_shared(polished, piece)
  } by {
    filter_sum(@sharing.entry_list(), it => it.key != stone, it => weight_from(it, piece, polished))
  }

  prove not rest.sharing.is_empty()
  rest
}
