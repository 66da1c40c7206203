// Each rough piece, with the stones that are confirmed from it and what they yielded.
import fields
import extra/data_table
import ../desk
import ../drawing/gems { PolishedGem, RoughGem }
import ../rules/account { fate }
import ../rules/measures { carats }
import ../rules/parcel { polished_tag, rough_tag }
import ../rules/status { piece_status, waiting_note, yield_remark }
import ../rules/yields { percent_text, yield_of }
import ./labels { StatusBadge }
import ./yield_bar { YieldBar }

data Row { piece: Text, number: Int, tenths: Int? }
Row is fields.Fields

pub view YieldsTable() {
  live rows = desk.parcel.rough.map((number, _) => Row {
    piece: rough_tag(number),
    number,
    tenths: fate(desk.parcel, desk.ranking, number).outcome()?.tenths,
  })

  live columns = [
    data_table.column("piece", "Rough piece", sortable: false, cell_class: "wrap"),
    data_table.column("back", "Came back as", cell_class: "wrap", has_data: false),
    data_table.column("tenths", "Yield", cell_class: "wrap"),
  ]
  live table = data_table.table(@rows, row => row.piece, @columns, is_paged: false)

  <data_table.Table table={@table} label="Yields" empty="There are no rough pieces yet.">
    view cell(row, field) {
      match field {
        "piece" => <Piece number={row.number}/>
        "back" => <StonesBack piece={row.number}/>
        else => <Yield piece={row.number}/>
      }
    }
  </data_table.Table>
}

view Piece(number: Int) {
  piece = desk.parcel.rough.get(number) else return

  <div class="pictured">
    <RoughGem stone={piece} number={number} span={desk.span}/>
    <div><b>{rough_tag(number)}</b> " {carats(piece.weight)}" <small>{piece.name()}</small></div>
  </div>
}

view StonesBack(piece: Int) {
  rough = desk.parcel.rough.get(piece) else return
  numbers = desk.parcel.stones_from(piece)

  if numbers.is_empty() { <small>"Nothing confirmed"</small> }
  for number in numbers {
    gem = desk.parcel.polished.get(number) else continue
    <div class="pictured back">
      <PolishedGem stone={gem.stone} cut={gem.cut} span={desk.span}/>
      <div>
        <b>{polished_tag(number)}</b> " {carats(gem.stone.weight)} "
        <small>
          "{percent_text(yield_of(gem.stone.weight, rough.weight))} of {rough_tag(piece)}"
        </small>
      </div>
    </div>
  }
}

view Yield(piece: Int) {
  its_fate = fate(desk.parcel, desk.ranking, piece)

  <div class="yield">
    <StatusBadge status={piece_status(its_fate)}/>
    if its_fate.outcome() is some(outcome) { <YieldBar outcome={outcome}/> }
    if yield_remark(its_fate) is some(remark) { <small>{remark}</small> }
    if waiting_note(its_fate) is some(text) { <small class="strays">{text}</small> }
  </div>
}
