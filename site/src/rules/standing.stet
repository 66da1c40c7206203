// Where one rough piece stands as the origin of one unpaired stone, before any ranking.
import ./doubt { color_match }
import ./origin { Obstacle, could_give, could_share_piece, obstacle }
import ./parcel { Parcel, matches_others }

pub type Standing =
  | open
  // The page doesn't suggest these two, but the digger may know better and confirm them.
  | far_color
  | third_stone
  // Nothing is suggested inside a lot, where a pair is also refused if the rest wouldn't fit.
  | same_lot
  | turned_down
  // Either the stone or the piece is in this lot, and the other isn't.
  | across_lot(Int)
  | no_room(left: Int)
  | gave_other_kind
  | impossible(Obstacle)

fn Standing.is_ruled_out(self) -> Bool {
  self is :across_lot(_) | :no_room(_) | :gave_other_kind | :impossible(_)
}

pub fn standing(parcel: Parcel, number: Int, piece: Int) -> Standing {
  require parcel.polished.has(number) and parcel.rough.has(piece)
  claim (result == :open) == is_suggestible(parcel, number, piece)

  // Outside a lot, whatever isn't ruled out can be confirmed, so none of those pairs is refused.
  claim result.is_ruled_out() == not has_room_for(parcel, number, piece)
  claim if result is :no_room(left) {
    left == parcel.rough[piece].net_weight() - parcel.confirmed_weight(piece)
      and left < parcel.polished[number].stone.weight
  }

  // A piece that was turned down can always be reconsidered, and nothing else is blamed on the
  // digger.
  claim (result == :turned_down)
    == (has_room_for(parcel, number, piece) and parcel.polished[number].not_from.has(piece))

  claim (result == :same_lot)
    == (has_room_for(parcel, number, piece)
      and not parcel.polished[number].not_from.has(piece)
      and parcel.lot_of_piece(piece) is not none)

  (gem, rough) = (parcel.polished[number], parcel.rough[piece])
  if obstacle(rough, gem.stone) is some(reason) { return :impossible(reason) }

  (piece_lot, stone_lot) = (parcel.lot_of_piece(piece), parcel.lot_of_stone(number))
  if piece_lot != stone_lot and (piece_lot else stone_lot) is some(lot) { return :across_lot(lot) }
  if parcel.gave_other_kind(number, gem.stone, piece) { return :gave_other_kind }

  left = rough.net_weight() - parcel.confirmed_weight(piece)
  if gem.stone.weight > left { return :no_room(left) }
  if gem.not_from.has(piece) { return :turned_down }
  if piece_lot is not none { return :same_lot }
  if color_match(rough.color, gem.stone.color) == :far { return :far_color }
  if parcel.stones_from(piece).size >= 2 { return :third_stone }
  :open
}

// The piece could have given this stone as well as those that are confirmed from it.
pub spec fn has_room_for(parcel: Parcel, number: Int, piece: Int) -> Bool {
  parcel.polished.get(number) is some(gem)
    and parcel.rough.get(piece) is some(rough)
    and parcel.lot_of_stone(number) == parcel.lot_of_piece(piece)
    and could_give(rough, gem.stone)
    and matches_others(parcel, number, gem.stone, piece)
    and parcel.confirmed_weight(piece) + gem.stone.weight <= rough.net_weight()
}

pub spec fn has_room_for_both(parcel: Parcel, first: Int, second: Int, piece: Int) -> Bool {
  has_room_for(parcel, first, piece)
    and has_room_for(parcel, second, piece)
    and could_share_piece(parcel.polished[first].stone, parcel.polished[second].stone)
    and parcel.confirmed_weight(piece)
        + parcel.polished[first].stone.weight
        + parcel.polished[second].stone.weight
      <= parcel.rough[piece].net_weight()
}

pub spec fn is_suggestible(parcel: Parcel, number: Int, piece: Int) -> Bool {
  has_room_for(parcel, number, piece)
    and parcel.lot_of_piece(piece) is none
    and not parcel.polished[number].not_from.has(piece)
    and color_match(parcel.rough[piece].color, parcel.polished[number].stone.color) != :far
    and parcel.stones_from(piece).size < 2
}

// An unpaired stone can be confirmed from exactly the pieces that aren't ruled out. In a lot, it
// may be refused for one of those too.
pub fn agrees_with_confirming(parcel: Parcel, number: Int, piece: Int) -> Bool {
  require parcel.polished.has(number) and parcel.rough.has(piece)
  require parcel.polished[number].origin is none
  claim result

  is_ruled_out = standing(parcel, number, piece).is_ruled_out()
  var after = copy parcel
  after.confirm(number, piece) catch _ {
    return is_ruled_out or parcel.lot_of_stone(number) is not none
  }

  not is_ruled_out
}
