// The dialog where a lot's pieces and stones are ticked.
import widgets/dialog
import ../desk { Side }
import ../rules/lot { LotRefusal, Members, lot_tag }
import ../rules/measures { carats }
import ../rules/parcel { rough_tag }
import ../rules/stone { Stone }

// With no number, it makes a new lot.
pub view LotForm(lot: Int?, start: Members, on.save: Int, on.close) {
  var ticks = copy start
  var refused: (Members, LotRefusal)? = none

  // Another tab may remove something that's ticked.
  live members = Members {
    pieces: desk.parcel.rough.keys().filter(it => @ticks.pieces.has(it)),
    stones: desk.parcel.polished.keys().filter(it => @ticks.stones.has(it)),
  }

  fn save() {
    saved = desk.save_lot(lot, start, @members) catch refusal {
      @refused = (@members, refusal)
      return
    }

    if saved is some(number) { on.save(number) }
    on.close()
  }

  tag = lot_tag(lot else desk.parcel.next_lot)
  title = if lot is none { "Make lot {tag}" } else { "Change lot {tag}" }

  <dialog.AlertDialog aria-label={title} on.close={on.close()}>
    <form on.submit={save()}>
      <h2>{title}</h2>
      <p class="muted">
        "Tick pieces and stones to say “these pieces gave these stones, and no others”. A confirmed pair goes in or out as a whole."
      </p>
      <div class="lists">
        <Ticks side={:rough} lot={lot} ticks={edit @ticks}/>
        <Ticks side={:polished} lot={lot} ticks={edit @ticks}/>
      </div>
      <div class="foot">
        if @refused is some((tried, refusal)) and tried == @members {
          <p class="alert warning" role="alert">{refusal.reason()}</p>
        }
        <footer>
          <span class="muted counts">{@members.counts()}</span>
          <button type="button" on.click={on.close()}>"Cancel"</button>
          <button class="primary">
            if lot is none { "Make {tag}" } else { "Save" }
          </button>
        </footer>
      </div>
    </form>
  </dialog.AlertDialog>
}

data Row { key number: Int, stone: Stone, lot: Int?, origin: Int? = none }

fn rows_of(side: Side) -> List<Row> {
  match side {
    :rough => desk.parcel.rough.map((number, stone) => {
      Row { number, stone, lot: desk.parcel.lot_of_piece(number) }
    })
    :polished => desk.parcel.polished.map((number, gem) => {
      Row { number, stone: gem.stone, lot: desk.parcel.lot_of_stone(number), origin: gem.origin }
    })
  }
}

fn mark(edit ticked: List<Int>, numbers: [Int], is_on: Bool) {
  ticked.retain(number => not numbers.has(number))
  if is_on { ticked.extend(numbers) }
}

view Ticks(side: Side, lot: Int?, edit ticks: Members) {
  live rows = rows_of(side)
  live free = @rows.filter(row => row.lot is none or row.lot == lot)
  live ticked = if side == :rough { @ticks.pieces } else { @ticks.stones }

  // A piece takes its confirmed stones along, and a confirmed stone its piece.
  fn tick(row: Row, is_on: Bool) {
    piece = (if side == :rough { some(row.number) } else { row.origin })
      else return mark(edit @ticks.stones, [row.number], is_on)

    mark(edit @ticks.pieces, [piece], is_on)
    mark(edit @ticks.stones, desk.parcel.stones_from(piece), is_on)
  }

  is_all = @free.all(row => @ticked.has(row.number))
  verb = if is_all { "Untick all" } else { "Tick all" }

  <fieldset>
    <legend>{side.title}</legend>
    <button
      type="button"
      class="small"
      aria-label="{verb} {side.noun}s"
      disabled={@free.is_empty()}
      on.click={for row in copy @free { tick(row, not is_all) }}
    >
      {verb}
    </button>
    for row in @rows {
      is_ticked = @ticked.has(row.number)
      other_lot = if row.lot == lot { none } else { row.lot }
      <label>
        <input
          type="checkbox"
          data-tick={side.tag(row.number)}
          checked={is_ticked}
          disabled={other_lot is not none and not is_ticked}
          on.change={tick(row, checked)}
        />
        <span>
          <b>{side.tag(row.number)}</b> " {carats(row.stone.weight)} "
          <small>
            {row.stone.name()}
            if other_lot is some(it) {
              ", in {lot_tag(it)}"
            } else if row.origin is some(piece) {
              ", from {rough_tag(piece)}"
            }
          </small>
        </span>
      </label>
    }
  </fieldset>
}
