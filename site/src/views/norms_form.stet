// The dialog that sets which yields count as ordinary for this parcel.
import widgets/dialog
import ../desk
import ../rules/yields { Band, Norms, Percent }

data TypedBand { low: Text, high: Text }

fn typed(band: Band) -> TypedBand { TypedBand { low: "{band.low}", high: "{band.high}" } }

fn TypedBand.band(self) -> Band? {
  low = try Percent.of(try @low.trim().to_int())
  high = try Percent.of(try @high.trim().to_int())
  if low < high { Band { low, high } } else { none }
}

pub view NormsForm(on.close) {
  var start = desk.parcel.norms
  var faceted = typed(@start.faceted)
  var cabochon = typed(@start.cabochon)
  var is_refused = false

  fn save() {
    if @faceted.band() is some(first) and @cabochon.band() is some(second) {
      desk.set_norms(@start, Norms { faceted: first, cabochon: second })
      on.close()
    } else {
      @is_refused = true
    }
  }

  <dialog.Dialog aria-label="Usual yields" on.close={on.close()}>
    <form on.submit={save()}>
      <h2>"Usual yields"</h2>
      <p class="muted">
        "The page starts from rules of thumb. If you know what your cutter usually gets from rough like this, use that. It changes the ranking and the questions for this parcel."
      </p>
      <BandFields style="Faceted" band={edit @faceted}/>
      <BandFields style="Cabochon" band={edit @cabochon}/>
      if @is_refused {
        <p class="alert danger" role="alert">
          "Use whole percents from 1 to 99, with the lower one first."
        </p>
      }
      <footer>
        <button type="button" on.click={on.close()}>"Cancel"</button>
        <button class="primary">"Save"</button>
      </footer>
    </form>
  </dialog.Dialog>
}

view BandFields(style: Str, edit band: TypedBand) {
  <div class="columns" style.--column-width="8rem">
    <label>"{style} from, %" <input inputmode="numeric" value={edit @band.low}/></label>
    <label>"{style} up to, %" <input inputmode="numeric" value={edit @band.high}/></label>
  </div>
}
