// The parcel that's open, what's worked out from it, and the changes that can be made to it.
import widgets/toasts
import ./drawing/gems { longest }
import ./rules/lot { LotRefusal, Members, lot_tag }
import ./rules/lot_account { lot_yield }
import ./rules/parcel { Parcel, Refusal, polished_tag, rough_tag }
import ./rules/ranking { rank }
import ./rules/revision { Correction, revised, revised_members, revised_norms, revised_stone }
import ./rules/stone { Cut, Stone }
import ./rules/yields { Norms }
import ./store/editing { change }
import ./store/parcels

pub live parcel = parcels.current?.parcel else Parcel()
pub live ranking = rank(@parcel)
pub live lot_yields = Map.of(@parcel.lots.keys(), lot => (lot, lot_yield(@parcel, @ranking, lot)))

// The length that fills a picture, so that all of a parcel's stones are drawn to one scale.
pub live span = longest(@parcel.rough.values() + @parcel.polished.values().map(gem => gem.stone))

// Outside a lot, only pairs that the parcel allows have a button, so a refusal there means that the
// screen was out of date.
pub fn confirm(pairs: [(Int, Int)]) {
  change(it => for (number, piece) in pairs { it.confirm(number, piece) }) catch refusal {
    match refusal {
      LotRefusal(it) => say_refused(it)
      Refusal(_) =>
        toasts.show("That pair is no longer possible, so nothing was changed.", kind: :warning)
    }
  }
}

pub fn unpair(number: Int) { change(it => it.unpair(number)) }

pub fn turn_down(number: Int, piece: Int) {
  change(it => it.turn_down(number, piece)) catch refusal { say_refused(refusal) }
}

// Makes a lot if there's no number, and otherwise changes that one. Returns its number.
pub fn save_lot(lot: Int?, was: Members, ticked: Members) -> Int? {
  change(it => {
    number = lot else return it.make_lot(ticked)
    newest = it.lots.get(number) else fail LotRefusal.no_such_lot
    it.change_lot(number, revised_members(was, ticked, newest.members()))
    number
  })
}

pub fn accept_lot(offer: Members) -> Int? {
  change(it => it.make_lot(offer)) catch refusal {
    say_refused(refusal)
    none
  }
}

pub fn add_to_lot(number: Int, lot: Int) {
  change(it => it.add_to_lot(lot, number)) catch refusal { say_refused(refusal) }
}

// Turns down all of a lot's pieces for a stone, or takes that back.
pub fn turn_down_lot(number: Int, lot: Int, is_down: Bool) {
  change(it => {
    pieces = (it.lots.get(lot) else fail LotRefusal.no_such_lot).pieces.keys()
    for piece in pieces {
      if is_down { it.turn_down(number, piece) } else { it.reconsider(number, piece) }
    }
  }) catch refusal {
    say_refused(refusal)
  }
}

pub fn break_up(lot: Int) {
  was_there = change(it => {
    is_there = it.lots.has(lot)
    it.break_up(lot)
    is_there
  }) else return

  if was_there {
    toasts.show("{lot_tag(lot)} was broken up. Undo brings it back.")
  } else {
    say_refused(:no_such_lot)
  }
}

fn say_refused(refusal: LotRefusal) {
  toasts.show("Nothing was changed. {refusal.reason()}", kind: :warning, duration: 10s)
}

pub fn reconsider(number: Int, piece: Int) { change(it => it.reconsider(number, piece)) }

pub table Side | noun: Str        | title: Str {
  rough        | "rough piece"    | "Rough out"
  polished     | "polished stone" | "Polished back"
}

pub fn Side.tag(self, number: Int) -> Text {
  if self == :rough { rough_tag(number) } else { polished_tag(number) }
}

pub fn next_number(side: Side) -> Int {
  if side == :rough { @parcel.next_rough } else { @parcel.next_polished }
}

// Returns the stone's number, if it was added. A rough piece has no cut, so here and in `correct`
// it's ignored for that side.
pub fn add(side: Side, stone: Stone, cut: Cut) -> Int? {
  change(it => if side == :rough { it.add_rough(stone) } else { it.add_polished(stone, cut) })
}

// What a correction would make impossible. Only another tab's change can leave too much handed
// back, since the form checks its own figures.
pub type Clash = pair | lot(LotRefusal) | too_much_handed_back

// If there's a clash, nothing is changed.
pub fn correct(side: Side, number: Int, correction: Correction, unpairs: Bool) -> Clash? {
  Correction { was, typed, was_cut, typed_cut } = correction
  change(it => match side {
    :rough => {
      newest = it.rough.get(number) else fail Refusal.no_such_stone
      stone = revised_stone(was, typed, newest) else fail Clash.too_much_handed_back
      if unpairs { it.unpair_piece(number) }
      it.correct_rough(number, stone)
    }
    :polished => {
      newest = it.polished.get(number) else fail Refusal.no_such_stone
      stone = revised_stone(was, typed, newest.stone) else panic("only rough is handed back")
      cut = revised(was_cut, typed_cut, newest.cut)
      if unpairs { it.unpair(number) }
      it.correct_polished(number, stone, cut)
    }
  }) catch refusal {
    if refusal is Clash(it) { return it }
    if refusal is LotRefusal(it) { return :lot(it) }
    if refusal is Refusal.breaks_pair { return :pair }
    say_gone(side, number)
  }

  none
}

pub fn remove(side: Side, number: Int) {
  (was_listed, broken_lot) = change(it => {
    is_listed = if side == :rough { it.rough.has(number) } else { it.polished.has(number) }
    lots = it.lots.keys()
    if side == :rough { it.remove_rough(number) } else { it.remove_polished(number) }
    (is_listed, lots.filter(lot => not it.lots.has(lot)).first())
  }) else return

  if broken_lot is some(lot) {
    news = "Removed {side.tag(number)}, so {lot_tag(lot)} was broken up. Undo brings both back."
    toasts.show(news, duration: 10s)
  } else if was_listed {
    toasts.show("Removed {side.tag(number)}. Undo brings it back.")
  } else {
    say_gone(side, number)
  }
}

fn say_gone(side: Side, number: Int) {
  toasts.show("{side.tag(number)} is no longer on the list.", kind: :warning)
}

pub fn set_norms(was: Norms, typed: Norms) {
  change(it => it.norms = revised_norms(was, typed, it.norms))
}
