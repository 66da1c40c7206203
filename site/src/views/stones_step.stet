// The step where both lists are entered.
import fields
import icons { Icon }
import extra/data_table
import ../desk { Side }
import ../drawing/gems { PolishedGem, RoughGem }
import ../rules/draft { Draft, draft_of }
import ../rules/measures { carats }
import ../rules/stone { Cut, Stone }
import ./labels { HandedBack }
import ./stone_form { StoneForm }

data Row { number: Int, name: Text, stone: Stone, cut: Cut }
Row is fields.Fields

fn rows_of(side: Side) -> List<Row> {
  match side {
    :rough => desk.parcel.rough.map((number, stone) => Row {
      number,
      name: stone.name(),
      stone,
      cut: :oval,
    })
    :polished => desk.parcel.polished.map((number, gem) => {
      Row { number, name: gem.stone.name(), stone: gem.stone, cut: gem.cut }
    })
  }
}

pub view StonesStep() {
  <div class="lists">
    <StoneList side={:rough} empty="Enter each rough piece before you hand the parcel over."/>
    <StoneList side={:polished} empty="When the stones come back, enter them here in any order."/>
  </div>
}

view StoneList(side: Side, empty: Str) {
  var form: (Int?, Draft)? = none

  live rows = rows_of(side)
  live handed_back = @rows.sum(row => Int(row.stone.handed_back else 0))
  live weight_width = if @handed_back > 0 { 160 } else { 92 }
  live columns = [
    data_table.column("number", "No.", width: 52, cell_class: "card-top"),
    data_table.column("name", "Stone", cell_class: "wrap"),
    data_table.column("stone.weight", "Weight", width: @weight_width, cell_class: "card-top"),
    data_table.actions_column("Change", width: 92),
  ]
  live table = data_table.table(@rows, row => side.tag(row.number), @columns, is_paged: false)

  <section class="sheet" data-side={side.name}>
    <header>
      <div>
        <h2>{side.title}</h2>
        <p class="muted total">
          "{@rows.size.with_noun(side.noun, "{side.noun}s")}, {carats(@rows.sum(row => Int(row.stone.weight)))}"
        </p>
        <HandedBack weight={@handed_back}/>
      </div>
      <button class="primary" on.click={@form = (none, Draft {})}>
        <Icon name={icons.plus}/>"Add {side.name}"
      </button>
    </header>
    if @rows.is_empty() {
      <p class="empty">{empty}</p>
    } else {
      <data_table.Table table={@table} label={side.title}>
        view cell(row, field) {
          <Cell
            side={side}
            row={row}
            field={field}
            on.correct={@form = (row.number, draft_of(row.stone, row.cut))}
          />
        }
      </data_table.Table>
    }
  </section>
  if @form is some((number, start)) {
    <StoneForm side={side} number={number} start={start} on.close={@form = none}/>
  }
}

view Cell(side: Side, row: Row, field: Str, on.correct) {
  tag = side.tag(row.number)

  match field {
    "number" => <b>{tag}</b>
    "name" => {
      <div class="pictured">
        match side {
          :rough => <RoughGem stone={row.stone} number={row.number} span={desk.span}/>
          :polished => <PolishedGem stone={row.stone} cut={row.cut} span={desk.span}/>
        }
        <div>
          <span class="name">{row.name}</span>
          <small class="size">{row.stone.size?.text() else "Not measured"}</small>
          if not row.stone.note.is_empty() { <small>{row.stone.note}</small> }
        </div>
      </div>
    }
    "stone.weight" => {
      <span class="weight">{carats(row.stone.weight)}</span>
      <HandedBack weight={row.stone.handed_back else 0}/>
    }
    else => {
      <div class="actions">
        <button class="ghost icon" aria-label="Correct {tag}" on.click={on.correct()}>
          <Icon name={icons.pencil}/>
        </button>
        <button
          class="ghost icon"
          aria-label="Remove {tag}"
          on.click={desk.remove(side, row.number)}
        >
          <Icon name={icons.trash_2}/>
        </button>
      </div>
    }
  }
}
