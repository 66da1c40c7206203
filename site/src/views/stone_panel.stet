// One polished stone: the pieces that it may be from, and why it isn't from the rest.
import icons { Icon }
import ../desk
import ../drawing/gems { GemInRough, PolishedGem, longest }
import ../rules/account { fate }
import ../rules/advice { advice_beside_lot, advice_in_lot, stone_advice }
import ../rules/lot { lot_tag }
import ../rules/lot_account { may_join }
import ../rules/parcel { polished_tag, rough_tag }
import ../rules/ranking { Lead }
import ../rules/reasons { counted_with, reason_against, reasons_for, rival_reason }
import ../rules/remarks { against_range }
import ../rules/standing { standing }
import ../rules/status { Status, lead_status }
import ../rules/stone { Stone }
import ../rules/wording { listed, listed_briefly }
import ./labels { HandedBack, StatusBadge }
import ./yield_bar { ConfirmedYield, YieldGauge }

// `on.decide` comes just before a change, which may take this stone off the list of those waiting.
pub view StonePanel(number: Int, on.decide) {
  live open_lots = desk.parcel.lots.keys().filter(lot => {
    desk.ranking.findings.has(number) and may_join(desk.parcel, lot, number)
  })

  gem = desk.parcel.polished.get(number) else return

  <PanelHeading tag={polished_tag(number)} stone={gem.stone}>
    <PolishedGem stone={gem.stone} cut={gem.cut} span={longest([gem.stone])}/>
  </PanelHeading>
  if gem.origin is some(piece) {
    <Confirmed number={number} piece={piece}/>
  } else if desk.parcel.lot_of_stone(number) is some(lot) {
    <p class="advice">{advice_in_lot(lot)}</p>
    <LotPieces number={number} lot={lot} on.decide={on.decide()}/>
  } else if desk.ranking.findings.get(number) is some(finding) {
    is_beside_lot = finding.verdict == :unexplained and not @open_lots.is_empty()
    <p class="advice">
      if is_beside_lot { {advice_beside_lot} } else { {stone_advice(finding)} }
    </p>
    for lead in finding.leads key lead.piece {
      <LeadCard
        number={number}
        lead={lead}
        status={lead_status(finding, lead.piece)}
        on.decide={on.decide()}
      />
    }
    for lot in desk.parcel.lots.keys() {
      <LotChoice number={number} lot={lot} is_open={@open_lots.has(lot)} on.decide={on.decide()}/>
    }
    <OtherPieces
      number={number}
      is_open={finding.leads.is_empty() and @open_lots.is_empty()}
      on.decide={on.decide()}
    />
  }
}

pub view PanelHeading(tag: Str, stone: Stone, children: view()) {
  <header class="panel-heading">
    children()
    <div>
      <h2>"{tag} · {stone.summary()}"</h2>
      <HandedBack weight={stone.handed_back else 0}/>
      <p>{stone.size?.text() else "Not measured"}</p>
      if not stone.note.is_empty() { <p>{stone.note}</p> }
    </div>
  </header>
}

view LeadCard(number: Int, lead: Lead, status: Status, on.decide) {
  fn confirm() {
    on.decide()
    desk.confirm([(number, lead.piece)])
  }

  fn turn_down() {
    on.decide()
    desk.turn_down(number, lead.piece)
  }

  (stone, piece) = (polished_tag(number), rough_tag(lead.piece))
  others = counted_with(desk.parcel, lead).map(polished_tag)

  <Pairing number={number} piece={lead.piece} status={status}>
    <YieldGauge
      outcome={lead.outcome}
      caption={if others.is_empty() { "yield" } else { "yield with {listed(others, "and")}" }}
      remark={against_range(lead.outcome)}
    />
    <ul class="reasons">
      for reason in reasons_for(desk.parcel, number, lead) { <li>{reason}</li> }
      if rival_reason(desk.ranking, number, lead.piece) is some(reason) { <li>{reason}</li> }
    </ul>
    <div class="row">
      <button
        class.primary={status.tone == :likely}
        aria-label="Confirm {stone} is from {piece}"
        on.click={confirm()}
      >
        <Icon name={icons.check}/>"Confirm"
      </button>
      <button class="ghost" aria-label="Not this one: {stone} from {piece}" on.click={turn_down()}>
        "Not this one"
      </button>
    </div>
  </Pairing>
}

// A lot that an unpaired stone could be added to, or whose pieces were turned down for it.
view LotChoice(number: Int, lot: Int, is_open: Bool, on.decide) {
  members = (desk.parcel.lots.get(lot) else return).members()
  gem = desk.parcel.polished.get(number) else return
  turned_down = members.pieces.filter(piece => gem.not_from.has(piece))

  if not is_open and turned_down.is_empty() { return }

  <article class="lot-choice">
    <h3>"{lot_tag(lot)} · {members.pieces_text()}"</h3>
    if not turned_down.is_empty() {
      <small>"You turned down {listed_briefly(turned_down, rough_tag)} for this stone."</small>
    }
    <div class="row">
      if is_open {
        <button
          on.click={
            on.decide()
            desk.add_to_lot(number, lot)
          }
        >
          <Icon name={icons.plus}/>"Add to {lot_tag(lot)}"
        </button>
        <button
          class="ghost"
          aria-label="Not this one: {polished_tag(number)} from {lot_tag(lot)}"
          on.click={desk.turn_down_lot(number, lot, true)}
        >
          "Not this one"
        </button>
      }
      if not turned_down.is_empty() {
        <button
          aria-label="Reconsider {lot_tag(lot)}"
          on.click={desk.turn_down_lot(number, lot, false)}
        >
          "Reconsider"
        </button>
      }
    </div>
  </article>
}

// A longer list starts folded, so that the lot's yield isn't pushed out of sight.
const max_open_pieces = 4

// They're in the order of their numbers, since nothing is suggested inside a lot.
view LotPieces(number: Int, lot: Int, on.decide) {
  pieces = (desk.parcel.lots.get(lot) else return).pieces.keys()

  <details open={pieces.size <= max_open_pieces}>
    <summary>"The {pieces.size} pieces in {lot_tag(lot)}"</summary>
    <ul class="others">
      for piece in pieces {
        <OtherPiece number={number} piece={piece} on.decide={on.decide()}/>
      }
    </ul>
  </details>
}

view Confirmed(number: Int, piece: Int) {
  stones = desk.parcel.stones_from(piece)

  <Pairing number={number} piece={piece} status={Status { tone: :confirmed, text: "Confirmed" }}>
    if fate(desk.parcel, desk.ranking, piece) is :cut(it) {
      <ConfirmedYield of={it} caption="yield from {listed(stones.map(polished_tag), "and")}"/>
    }
    <div class="row">
      <button class="small" on.click={desk.unpair(number)}>
        <Icon name={icons.unlink}/>"Unpair {polished_tag(number)}"
      </button>
    </div>
  </Pairing>
}

view Pairing(number: Int, piece: Int, status: Status, children: view()) {
  gem = desk.parcel.polished.get(number) else return
  rough = desk.parcel.rough.get(piece) else return

  <article class="pairing" data-tone={status.tone.name}>
    <header>
      <h3>"{rough_tag(piece)} · {rough.summary()}"</h3>
      <StatusBadge status={status}/>
    </header>
    <GemInRough piece={rough} number={piece} stone={gem.stone} cut={gem.cut}/>
    <div class="details"><HandedBack weight={rough.handed_back else 0}/>children()</div>
  </article>
}

view OtherPieces(number: Int, is_open: Bool, on.decide) {
  live pieces =
    desk.parcel.rough.keys().filter(piece => standing(desk.parcel, number, piece) != :open)

  if @pieces.is_empty() { return }
  <details open={is_open}>
    <summary>
      "Why not the {if @pieces.size == 1 { "other piece" } else { "other {@pieces.size} pieces" }}?"
    </summary>
    <ul class="others">
      for piece in @pieces {
        <OtherPiece number={number} piece={piece} on.decide={on.decide()}/>
      }
    </ul>
  </details>
}

view OtherPiece(number: Int, piece: Int, on.decide) {
  rough = desk.parcel.rough.get(piece) else return
  its_standing = standing(desk.parcel, number, piece)
  tag = rough_tag(piece)

  <li>
    <span>
      <b>"{tag} · {rough.summary()}"</b> <small>
        {reason_against(rough, its_standing) else ""}
      </small>
    </span>
    match its_standing {
      :far_color | :third_stone | :same_lot => {
        is_in_lot = its_standing == :same_lot
        <div class="row">
          <button
            class="small"
            aria-label={
              if is_in_lot {
                "Confirm {polished_tag(number)} is from {tag}"
              } else {
                "Confirm anyway: {tag}"
              }
            }
            on.click={
              on.decide()
              desk.confirm([(number, piece)])
            }
          >
            if is_in_lot { "Confirm" } else { "Confirm anyway" }
          </button>
          <button
            class="small ghost"
            aria-label="Not this one: {polished_tag(number)} from {tag}"
            on.click={desk.turn_down(number, piece)}
          >
            "Not this one"
          </button>
        </div>
      }
      :turned_down => {
        <button
          class="small"
          aria-label="Reconsider {tag}"
          on.click={desk.reconsider(number, piece)}
        >
          "Reconsider"
        </button>
      }
      else => {}
    }
  </li>
}
