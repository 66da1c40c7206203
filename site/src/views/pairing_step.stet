// The step where pairs and lots are made: the tray, and a panel for whatever is picked on it.
import icons { Icon }
import widgets/dialog
import ../desk
import ../rules/lot { Members, lot_tag }
import ./lot_card { LotCard }
import ./lot_form { LotForm }
import ./lot_offers { LotOffers }
import ./piece_panel { PiecePanel }
import ./stone_panel { StonePanel }
import ./tray { Pick, Tray }

// Below this width the style sheet hides the side panel, and a sheet takes its place.
const narrow = "(max-width: 56rem)"

pub view PairingStep() {
  var chosen: Pick? = none
  var is_sheet_open = false
  var form: (Int?, Members)? = none

  live waiting = desk.ranking.findings.keys().sorted()
  live likely = desk.ranking.likely_pairs()
  live picked = if @chosen is some(pick) and exists(pick) {
    some(pick)
  } else {
    first_pick(@waiting)
  }

  task start_panel_at_top {
    restart on @picked

    Window.scroll("details", 0, 0)
  }

  fn pick(it: Pick) {
    @chosen = it
    @is_sheet_open = Window.matches_media(narrow)
  }

  fn change_lot(lot: Int) {
    @form = (lot, (desk.parcel.lots.get(lot) else return).members())
  }

  count = desk.parcel.polished.size

  <div class="row progress">
    <p role="status"><b>"{count - @waiting.size} of {count}"</b> " polished stones confirmed"</p>
    <button class="end" on.click={@form = (none, Members { pieces: [], stones: [] })}>
      <Icon name={icons.group}/>"Make a lot…"
    </button>
    if not @likely.is_empty() {
      <button on.click={desk.confirm(@likely)}>
        <Icon name={icons.check_check}/>
        "Confirm {@likely.size.with_noun("likely pair", "likely pairs")}"
      </button>
    }
  </div>
  <LotOffers on.accept={@chosen = :lot(value)} on.adjust={@form = (none, value)}/>
  <div class="bench">
    <Tray picked={@picked} on.pick={pick(value)}/>
    if @picked is some(it) {
      if @is_sheet_open {
        <dialog.Sheet
          id="details"
          side={:bottom}
          aria-label="Details"
          on.close={@is_sheet_open = false}
        >
          <button class="back" on.click={@is_sheet_open = false}>
            <Icon name={icons.arrow_left}/>"Back to the tray"
          </button>
          <Panel
            picked={it}
            waiting={@waiting}
            on.pick={@chosen = value}
            on.change_lot={change_lot(value)}
          />
        </dialog.Sheet>
      } else {
        <aside id="details" aria-label="Details">
          <Panel
            picked={it}
            waiting={@waiting}
            on.pick={@chosen = value}
            on.change_lot={change_lot(value)}
          />
        </aside>
      }
    }
  </div>
  if @form is some((lot, start)) {
    <LotForm lot={lot} start={start} on.save={@chosen = :lot(value)} on.close={@form = none}/>
  }
}

fn exists(pick: Pick) -> Bool {
  match pick {
    :rough(number) => desk.parcel.rough.has(number)
    :polished(number) => desk.parcel.polished.has(number)
    :lot(number) => desk.parcel.lots.has(number)
  }
}

fn lot_of(pick: Pick) -> Int? {
  match pick {
    :rough(number) => desk.parcel.lot_of_piece(number)
    :polished(number) => desk.parcel.lot_of_stone(number)
    :lot(number) => number
  }
}

fn first_pick(waiting: [Int]) -> Pick? {
  :polished(try (waiting + desk.parcel.polished.keys()).first())
}

// The panel stays on a stone once it's confirmed, so a second click can't confirm a different one.
view Panel(picked: Pick, waiting: [Int], on.pick: Pick, on.change_lot: Int) {
  <div class="panel" tabindex="-1">
    match picked {
      :rough(piece) => <PiecePanel piece={piece} on.pick_stone={on.pick(:polished(value))}/>
      :polished(number) => <StonePanel key={number} number={number} on.decide={on.pick(picked)}/>
      :lot(number) => <h2>"Lot {lot_tag(number)}"</h2>
    }
    if lot_of(picked) is some(lot) {
      <LotCard lot={lot} on.change={on.change_lot(lot)} on.break_up={on.pick(:rough(value))}/>
    }
    if picked is :polished(number) {
      others = waiting.filter(other => other > number) + waiting.filter(other => other < number)
      if others.first() is some(next) {
        <button class.primary={not waiting.has(number)} on.click={on.pick(:polished(next))}>
          "Next stone"<Icon name={icons.arrow_right}/>
        </button>
      }
    }
  </div>
}
