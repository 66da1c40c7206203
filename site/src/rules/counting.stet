// Which pieces count in a yield, and how those that a lot leaves out are named.
import ./parcel { Parcel, rough_tag }
import ./standing { has_room_for, standing }
import ./wording { listed, listed_briefly }

// The stone is unpaired, and the piece is neither ruled out nor turned down for it.
spec fn is_still_possible(parcel: Parcel, number: Int, piece: Int) -> Bool {
  has_room_for(parcel, number, piece)
    and parcel.polished[number].origin is none
    and not parcel.polished[number].not_from.has(piece)
}

// The piece has a confirmed stone, or could have given an unpaired one.
pub spec fn may_be_cut(parcel: Parcel, piece: Int) -> Bool {
  parcel.confirmed_weight(piece) > 0
    or any number, _ in parcel.polished { is_still_possible(parcel, number, piece) }
}

// Whether the stone is unpaired, is in the piece's lot, and could be from the piece.
pub fn is_possible_in_lot(parcel: Parcel, number: Int, piece: Int) -> Bool {
  require parcel.polished.has(number) and parcel.rough.has(piece)
  claim result
    == (parcel.lot_of_piece(piece) is not none and is_still_possible(parcel, number, piece))

  parcel.polished[number].origin is none and standing(parcel, number, piece) == :same_lot
}

// Whether a piece's weight goes into a yield: its own, or else its lot's.
pub fn is_counted(parcel: Parcel, piece: Int) -> Bool {
  require parcel.rough.has(piece)
  claim result
    == if parcel.lot_of_piece(piece) is none {
      parcel.confirmed_weight(piece) > 0
    } else {
      may_be_cut(parcel, piece)
    }

  if parcel.confirmed_weight(piece) > 0 { return true }
  lot = parcel.lot_of_piece(piece) else return false
  parcel.lots[lot].stones().any(number => is_possible_in_lot(parcel, number, piece))
}

pub fn counted_pieces(parcel: Parcel, lot: Int) -> List<Int> {
  claim result == parcel.lots[lot].pieces.keys().filter(piece => may_be_cut(parcel, piece))

  parcel.lots[lot].pieces.keys().filter(piece => is_counted(parcel, piece))
}

// Why a lot doesn't count a piece, as it's said of one, of several, and to the cutter.
pub table Reason | of_one: Str                 | of_several: Str               | to_cutter: Str {
  unmatched      | "no stone is matched to it" | "no stone is matched to them" | "which I haven't matched a stone to"
  uncut          | "it came back uncut"        | "they came back uncut"        | "which I got back uncut"
}

pub data Uncounted { reason: Reason, pieces: List<Int> }

// The rest of the lot's pieces, in a group for each reason that applies to any.
pub fn uncounted_pieces(parcel: Parcel, lot: Int) -> List<Uncounted> {
  rest = parcel.lots[lot].pieces.keys().filter(piece => not is_counted(parcel, piece))
  Reason.all
    .map(reason => Uncounted {
      reason,
      pieces: rest.filter(piece => reason_for(parcel, piece) == reason),
    })
    .filter(group => not group.pieces.is_empty())
}

fn reason_for(parcel: Parcel, piece: Int) -> Reason {
  if parcel.rough[piece].is_handed_back_whole() { :uncut } else { :unmatched }
}

// A sentence for the lot's card and its row.
pub fn Uncounted.note(self) -> Text {
  tags = listed_briefly(@pieces, rough_tag)
  if @pieces.size == 1 {
    "{tags} isn't counted, since {@reason.of_one}."
  } else {
    "{tags} aren't counted, since {@reason.of_several}."
  }
}

// A clause for the lot's questions, which is empty if every piece is counted.
pub fn not_counting(groups: [Uncounted]) -> Text {
  parts = groups.map(it => "{listed(it.pieces.map(rough_tag), "and")}, {it.reason.to_cutter}")
  if parts.is_empty() { "" } else { ", not counting {parts.join(", or ")}" }
}

expect Uncounted { reason: :unmatched, pieces: [2, 4] }.note()
  == "R2 and R4 aren't counted, since no stone is matched to them."

expect Uncounted { reason: :uncut, pieces: [5, 6, 7, 8] }.note()
  == "R5 to R8 aren't counted, since they came back uncut."
