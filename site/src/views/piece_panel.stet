// One rough piece: what it has given, and the stones that may yet be from it.
import ../desk
import ../drawing/gems { PolishedGem, RoughGem, longest }
import ../rules/account { fate }
import ../rules/advice { piece_advice }
import ../rules/measures { carats }
import ../rules/parcel { polished_tag, rough_tag }
import ../rules/remarks { waiting_note }
import ../rules/status { stone_status }
import ./labels { StatusBadge }
import ./stone_panel { PanelHeading }
import ./yield_bar { ConfirmedYield }

pub view PiecePanel(piece: Int, on.pick_stone: Int) {
  live suitors = desk.ranking.findings.keys().sorted().filter(number => {
    desk.ranking.findings[number].leads.any(lead => lead.piece == piece)
  })

  rough = desk.parcel.rough.get(piece) else return
  its_fate = fate(desk.parcel, desk.ranking, piece)
  polished = desk.parcel.confirmed_weight(piece)

  <PanelHeading tag={rough_tag(piece)} stone={rough}>
    <RoughGem stone={rough} number={piece} span={longest([rough])}/>
  </PanelHeading>
  if its_fate is :cut(it) {
    <ConfirmedYield of={it} caption="yield, {carats(polished)} of {carats(rough.net_weight())}"/>
    if waiting_note(it) is some(text) { <p class="strays">"{text}."</p> }
  }
  if piece_advice(its_fate) is some(text) { <p>{text}</p> }
  <Stones
    title="Confirmed"
    numbers={desk.parcel.stones_from(piece)}
    on.pick={on.pick_stone(value)}
  />
  <Stones title="Could have given" numbers={@suitors} on.pick={on.pick_stone(value)}/>
}

view Stones(title: Str, numbers: [Int], on.pick: Int) {
  if numbers.is_empty() { return }
  <div>
    <h3>{title}</h3>
    for number in numbers {
      gem = desk.parcel.polished.get(number) else continue
      <button class="plain suitor" on.click={on.pick(number)}>
        <PolishedGem stone={gem.stone} cut={gem.cut} span={longest([gem.stone])}/>
        <span class="name">"{polished_tag(number)} · {gem.stone.summary()} "</span>
        <StatusBadge status={stone_status(desk.parcel, desk.ranking, number)}/>
      </button>
    }
  </div>
}
