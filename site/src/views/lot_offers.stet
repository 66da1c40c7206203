// The lots that the page offers, above the tray.
import ../desk
import ../rules/lot { Members }
import ../rules/offers { offers }

pub view LotOffers(on.accept: Int, on.adjust: Members) {
  live offered = offers(desk.parcel, desk.ranking)

  for offer in @offered key offer.pieces[0] {
    pieces = offer.pieces_text()
    <div class="offer" data-tone="uncertain">
      <p>
        <strong>"{pieces}, with {offer.stones_text()}."</strong>
        " The numbers can't tell which gave which. If these pieces gave these stones and no others, make them a lot."
      </p>
      <div class="row">
        <button
          aria-label="Accept the lot of {pieces}"
          on.click={if desk.accept_lot(offer) is some(lot) { on.accept(lot) }}
        >
          "Accept"
        </button>
        <button class="ghost" aria-label="Adjust the lot of {pieces}" on.click={on.adjust(offer)}>
          "Adjust…"
        </button>
      </div>
    </div>
  }
}
