// Where one rough piece stands as the origin of one unpaired stone, before any ranking.
import ./doubt { color_match }
import ./origin { Obstacle, obstacle }
import ./parcel { Parcel }

pub type Standing =
  | open
  // The page doesn't suggest these two, but the digger may know better and confirm them.
  | far_color
  | third_stone
  | set_aside
  | no_room(left: Int)
  | impossible(Obstacle)

pub fn standing(parcel: Parcel, number: Int, piece: Int) -> Standing {
  (gem, rough) = (parcel.polished[number], parcel.rough[piece])
  if obstacle(rough, gem.stone) is some(reason) { return :impossible(reason) }

  left = rough.weight - parcel.weight_back(piece)
  if gem.stone.weight > left { return :no_room(left) }
  if gem.not_from.has(piece) { return :set_aside }
  if color_match(rough.color, gem.stone.color) == :far { return :far_color }
  if parcel.stones_from(piece).size >= 2 { return :third_stone }
  :open
}
