// One lot: what's in it, what it yielded, and how to change it.
import icons { Icon }
import ../desk
import ../rules/counting { counted_pieces, uncounted_pieces }
import ../rules/lot { Members, lot_tag }
import ../rules/measures { carats }
import ../rules/remarks { waiting_note }
import ../rules/status { yield_status }
import ../rules/weights { weight_handed_back, weight_kept, weight_polished }
import ./labels { HandedBack, StatusBadge }
import ./yield_bar { ConfirmedYield }

// `on.break_up` comes just before the lot goes, with its first piece.
pub view LotCard(lot: Int, on.change, on.break_up: Int) {
  fn break_up(first_piece: Int) {
    on.break_up(first_piece)
    desk.break_up(lot)
  }

  members = (desk.parcel.lots.get(lot) else return).members()
  counted = Members { ..members, pieces: counted_pieces(desk.parcel, lot) }
  its_yield = desk.lot_yields.get(lot) else return
  polished = carats(weight_polished(desk.parcel, counted.stones))
  kept = carats(weight_kept(desk.parcel, counted.pieces))

  <article class="lot-card" data-tone="confirmed">
    <header>
      <h3>"{lot_tag(lot)} · {members.counts()}"</h3>
      <StatusBadge status={yield_status(its_yield)}/>
    </header>
    <p class="members">"{counted.pieces_text()} gave {counted.stones_text()}."</p>
    for group in uncounted_pieces(desk.parcel, lot) key group.reason {
      <p class="uncounted">{group.note()}</p>
    }
    <HandedBack weight={weight_handed_back(desk.parcel, members.pieces)}/>
    <ConfirmedYield of={its_yield} caption="yield, {polished} of {kept}"/>
    if waiting_note(its_yield) is some(text) { <p class="strays">"{text}."</p> }
    <div class="row">
      <button class="small" on.click={on.change()}>
        <Icon name={icons.pencil}/>"Change {lot_tag(lot)}…"
      </button>
      <button class="small ghost" on.click={break_up(members.pieces[0])}>
        <Icon name={icons.ungroup}/>"Break up {lot_tag(lot)}"
      </button>
    </div>
  </article>
}
