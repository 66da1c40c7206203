// The dialog that adds stones to either list, or corrects one.
import widgets/dialog
import ../desk { Clash, Side }
import ../drawing/gems { PolishedGem, RoughGem, longest }
import ../rules/draft { Draft, Mistake, weight_hint }
import ../rules/revision { Correction }
import ../rules/stone { Color, Cut, Kind, Stone }

// With no number, it adds stones one after another until it's closed.
pub view StoneForm(side: Side, number: Int?, start: Draft, on.close) {
  var draft = copy start
  var was_refused = false
  var clashing: (Draft, Clash)? = none
  var notice = ""

  live stone = try_stone(@draft)
  live mistake = if @was_refused { mistake_in(@draft) } else { none }
  live shown_number = number else desk.next_number(side)
  live tag = side.tag(@shown_number)

  // A refusal, and the offer to unpair, only stand for the very draft that was refused.
  live clash = if @clashing is some((refused, it)) and refused == @draft { some(it) } else { none }

  fn save(unpairs: Bool) {
    (@was_refused, @notice) = (false, "")
    entered = @draft.stone() catch found {
      @was_refused = true
      Window.focus(field_of(found))
      return
    }

    if number is some(existing) { correct(existing, entered, unpairs) } else { add(entered) }
  }

  fn add(entered: Stone) {
    added = desk.add(side, entered, @draft.cut) else return
    @notice = "Added {side.tag(added)}, {entered.summary()}."
    @draft = @draft.next()
    Window.focus("weight")
  }

  fn correct(existing: Int, entered: Stone, unpairs: Bool) {
    was = try_stone(start) else panic("a correction starts from a saved stone")
    correction = Correction { was, typed: entered, was_cut: start.cut, typed_cut: @draft.cut }
    found = desk.correct(side, existing, correction, unpairs) else return on.close()
    @clashing = (@draft, found)
  }

  // "Done" is easily taken for "save and close", so it never drops a stone that's been typed.
  fn finish() {
    if not @draft.is_blank() { save(false) }
    if @draft.is_blank() { on.close() }
  }

  title = "{if number is none { "Add" } else { "Correct" }} {side.noun} {@tag}"

  <dialog.AlertDialog aria-label={title} on.close={on.close()}>
    <form novalidate on.submit={save(false)}>
      <header>
        <h2>{title}</h2>
        <Preview side={side} number={@shown_number} draft={@draft} stone={@stone}/>
      </header>
      <Fields side={side} is_new={number is none} draft={edit @draft} mistake={@mistake}/>
      if @mistake is some(it) {
        <p class="alert danger" role="alert">{it.message}</p>
      }
      if @stone is some(it) and weight_hint(it) is some(hint) {
        <p class="alert warning">{hint}</p>
      }
      if @clash is some(:lot(refusal)) {
        <p class="alert warning" role="alert">
          "These figures weren't saved, since {@tag} is in a lot. {refusal.reason()} To save them, first change the lot or break it up."
        </p>
      }
      if @clash == :too_much_handed_back {
        <p class="alert warning" role="alert">
          "These figures weren't saved, since another tab has changed {@tag}. {Mistake.too_much_handed_back.message} Cancel, and correct it again."
        </p>
      }
      if @clash == :pair {
        <div class="alert warning clash" role="alert">
          <p>"With these figures, a pair that you confirmed for {@tag} would be impossible."</p>
          <button type="button" class="small" on.click={save(true)}>
            "Unpair {@tag} and save"
          </button>
        </div>
      }
      <p class="notice" role="status">{@notice}</p>
      <footer>
        if number is none {
          if not @draft.is_blank() {
            <button type="button" class="ghost" on.click={on.close()}>"Discard"</button>
          }
          <button type="button" on.click={finish()}>"Done"</button>
          <button class="primary">"Add {@tag}"</button>
        } else {
          <button type="button" on.click={on.close()}>"Cancel"</button>
          <button class="primary">"Save"</button>
        }
      </footer>
    </form>
  </dialog.AlertDialog>
}

fn try_stone(draft: Draft) -> Stone? {
  some(draft.stone()) catch _ { none }
}

fn mistake_in(draft: Draft) -> Mistake? {
  _ = draft.stone() catch found { return found }
  none
}

// The id of the field to mend.
table field_of(mistake: Mistake) -> Str {
  :weight                               => "weight"
  :part_size or :size                   => "length"
  :handed_back or :too_much_handed_back => "handed-back"
}

view Preview(side: Side, number: Int, draft: Draft, stone: Stone?) {
  shown = stone else Stone { kind: draft.kind, color: draft.color, weight: 100, size: none }

  <div class="preview">
    match side {
      :rough => <RoughGem stone={shown} number={number} span={longest([shown])}/>
      :polished => <PolishedGem stone={shown} cut={draft.cut} span={longest([shown])}/>
    }
  </div>
}

view Fields(side: Side, is_new: Bool, edit draft: Draft, mistake: Mistake?) {
  <div class="fields">
    <label>
      "Weight in carats"
      <input
        id="weight"
        inputmode="decimal"
        autocomplete="off"
        autofocus
        aria-invalid={mistake == :weight}
        value={edit @draft.weight}
      />
    </label>
    <label>
      "Kind"
      <select value={edit @draft.kind}>
        for kind in Kind.all { <option value={kind.name}>{kind.label}</option> }
      </select>
    </label>
    <label>
      "Color"
      <select value={edit @draft.color}>
        for color in Color.all { <option value={color.name}>{color.label}</option> }
      </select>
    </label>
    if side == :polished {
      <label>
        "Cut"
        <select value={edit @draft.cut}>
          for cut in Cut.all { <option value={cut.name}>{cut.label}</option> }
        </select>
      </label>
    } else if not is_new {
      <label>
        "Handed back uncut, in carats"
        <input
          id="handed-back"
          inputmode="decimal"
          autocomplete="off"
          placeholder="If any"
          aria-invalid={mistake is some(:handed_back | :too_much_handed_back)}
          value={edit @draft.handed_back}
        />
      </label>
    }
  </div>
  <fieldset>
    <legend>"Size in millimeters, if you measured it"</legend>
    <div class="fields three">
      <label>
        "Length"
        <input id="length" inputmode="decimal" autocomplete="off" value={edit @draft.length}/>
      </label>
      <label>
        "Width" <input inputmode="decimal" autocomplete="off" value={edit @draft.width}/>
      </label>
      <label>
        "Depth" <input inputmode="decimal" autocomplete="off" value={edit @draft.depth}/>
      </label>
    </div>
    <small class="muted">
      "Measure the longest way, the widest way across that, and then the thickness."
    </small>
  </fieldset>
  <label>
    "Note"
    <input
      maxlength="120"
      autocomplete="off"
      placeholder="Cracks, silk, which packet it's in…"
      value={edit @draft.note}
    />
  </label>
}
