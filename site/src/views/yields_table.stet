// Each rough piece or lot, with the stones that are confirmed from it and what they yielded.
import fields
import extra/data_table
import ../desk
import ../drawing/gems { PolishedGem, RoughGem }
import ../rules/account { fate }
import ../rules/confirmed_yield { Yield }
import ../rules/counting { uncounted_pieces }
import ../rules/lot { lot_tag }
import ../rules/measures { carats }
import ../rules/parcel { polished_tag, rough_tag }
import ../rules/remarks { waiting_note, yield_remark }
import ../rules/status { piece_status, yield_status }
import ../rules/weights { weight_handed_back, weight_out, weight_polished }
import ../rules/wording { listed, with_handed_back }
import ../rules/yields { percent_text, yield_of }
import ./labels { HandedBack, StatusBadge, WithWeights }
import ./yield_bar { YieldBar }

// `number` is a piece's, and with a lot it's the first of its pieces.
data Row { piece: Text, number: Int, lot: Int?, tenths: Int? }
Row is fields.Fields

fn row_for(number: Int) -> Row? {
  lot = desk.parcel.lot_of_piece(number) else {
    tenths = fate(desk.parcel, desk.ranking, number).own_yield()?.outcome.tenths
    return Row { piece: rough_tag(number), number, lot: none, tenths }
  }

  if desk.parcel.lots[lot].pieces.key_at(0) != number { return none }
  Row { piece: lot_tag(lot), number, lot, tenths: (try desk.lot_yields.get(lot)).outcome.tenths }
}

pub view YieldsTable() {
  live rows = desk.parcel.rough.keys().filter_map(number => row_for(number))

  live columns = [
    data_table.column("piece", "Rough piece", sortable: false, cell_class: "wrap"),
    data_table.column("back", "Came back as", cell_class: "wrap", has_data: false),
    data_table.column("tenths", "Yield", cell_class: "wrap"),
  ]
  live table = data_table.table(@rows, row => row.piece, @columns, is_paged: false)

  <data_table.Table table={@table} label="Yields" empty="There are no rough pieces yet.">
    view cell(row, field) {
      match field {
        "piece" => if row.lot is some(lot) {
          <LotPieces lot={lot}/>
        } else {
          <Piece number={row.number}/>
        }
        "back" => if row.lot is some(lot) {
          <LotStones lot={lot}/>
        } else {
          <PieceStones piece={row.number}/>
        }
        else => if row.lot is some(lot) {
          if desk.lot_yields.get(lot) is some(it) { <YieldCell of={it}/> }
        } else {
          <FateCell piece={row.number}/>
        }
      }
    }
  </data_table.Table>
}

view Piece(number: Int) {
  piece = desk.parcel.rough.get(number) else return

  <div class="pictured">
    <RoughGem stone={piece} number={number} span={desk.span}/>
    <div>
      <b>{rough_tag(number)}</b> " {carats(piece.weight)}"
      <HandedBack weight={piece.handed_back else 0}/>
      <small>{piece.name()}</small>
    </div>
  </div>
}

// A lot's lists run on as text, so that a piece and a stone side by side aren't taken for a pair.
view LotPieces(lot: Int) {
  pieces = (desk.parcel.lots.get(lot) else return).pieces.keys()
  names = pieces.map(number => {
    piece = desk.parcel.rough[number]
    "{rough_tag(number)} ({with_handed_back(carats(piece.weight), piece.handed_back else 0)})"
  })

  <div class="lot-pieces">
    <b>{lot_tag(lot)}</b> <WithWeights text=" {carats(weight_out(desk.parcel, pieces))} in all"/>
    <HandedBack weight={weight_handed_back(desk.parcel, pieces)}/>
    <small><WithWeights text={listed(names, "and")}/></small>
    for group in uncounted_pieces(desk.parcel, lot) key group.reason {
      <small class="uncounted">{group.note()}</small>
    }
  </div>
}

view LotStones(lot: Int) {
  stones = (desk.parcel.lots.get(lot) else return).stones()
  names = stones.map(it => "{polished_tag(it)} ({carats(desk.parcel.polished[it].stone.weight)})")

  <div class="lot-stones">
    <WithWeights text="{carats(weight_polished(desk.parcel, stones))} in all"/>
    <small><WithWeights text={listed(names, "and")}/></small>
  </div>
  for number in stones { <PairedStone number={number}/> }
}

view PieceStones(piece: Int) {
  numbers = desk.parcel.stones_from(piece)
  is_uncut = (desk.parcel.rough.get(piece) else return).is_handed_back_whole()

  if numbers.is_empty() {
    <small>
      if is_uncut { "Uncut rough" } else { "Nothing confirmed" }
    </small>
  }
  for number in numbers { <PairedStone number={number}/> }
}

view PairedStone(number: Int) {
  gem = desk.parcel.polished.get(number) else return
  piece = gem.origin else return
  rough = desk.parcel.rough[piece]

  <div class="pictured back">
    <PolishedGem stone={gem.stone} cut={gem.cut} span={desk.span}/>
    <div>
      <b>{polished_tag(number)}</b> <WithWeights text=" {carats(gem.stone.weight)} "/>
      <small>
        "{percent_text(yield_of(gem.stone.weight, rough.net_weight()))} of {rough_tag(piece)}"
      </small>
    </div>
  </div>
}

view FateCell(piece: Int) {
  match fate(desk.parcel, desk.ranking, piece) {
    :cut(it) => <YieldCell of={it}/>
    other => <div class="yield"><StatusBadge status={piece_status(other)}/></div>
  }
}

view YieldCell(of: Yield) {
  <div class="yield">
    <StatusBadge status={yield_status(of)}/>
    <YieldBar outcome={of.outcome}/>
    <small>{yield_remark(of)}</small>
    if waiting_note(of) is some(text) { <small class="strays">{text}</small> }
  </div>
}
