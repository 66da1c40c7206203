// The rough pieces and the polished stones side by side, with a line for each pairing. Each lot
// is kept together in a frame.
import ../desk
import ../drawing/gems { PolishedGem, RoughGem }
import ../rules/account { fate }
import ../rules/links { Link, Strength, links }
import ../rules/lot { lot_tag }
import ../rules/measures { carats }
import ../rules/parcel { polished_tag, rough_tag }
import ../rules/status { Status, piece_status, stone_status, yield_status }
import ../rules/stone { Stone }
import ./labels { StatusBadge }

// Beyond this many lines the tray is a tangle, so uncertain ones are drawn only for what's picked.
const max_threads = 30

pub type Pick = rough(Int) | polished(Int) | lot(Int)

fn is_lit(link: Link, picked: Pick?) -> Bool {
  picked == :rough(link.piece) or picked == :polished(link.stone)
}

pub view Tray(picked: Pick?, on.pick: Pick) {
  live threads = links(desk.parcel, desk.ranking)

  <section class="tray dark" aria-label="Pairing tray">
    <div class="sides">
      <h2 class="rough">"Rough out"</h2>
      <h2 class="polished">"Polished back"</h2>
    </div>
    for number, lot in desk.parcel.lots key number {
      its_yield = desk.lot_yields.get(number) else continue
      <div class="lot" role="group" aria-label={lot_tag(number)} data-tone="confirmed">
        <button
          class="plain lot-name"
          data-tag={lot_tag(number)}
          aria-pressed={picked == :lot(number)}
          on.click={on.pick(:lot(number))}
        >
          <span><b>{lot_tag(number)}</b> " · {lot.members().counts()} "</span>
          <StatusBadge status={yield_status(its_yield)}/>
        </button>
        <Group lot={number} all={@threads} picked={picked} on.pick={on.pick(value)}/>
      </div>
    }
    <Group lot={none} all={@threads} picked={picked} on.pick={on.pick(value)}/>
    <p class="legend">
      <span data-tone="confirmed">"Confirmed"</span>
      <span data-tone="likely">"Likely"</span>
      <span data-tone="uncertain">"Uncertain"</span>
    </p>
  </section>
}

// What's in one lot, or in none. No line leaves its group.
view Group(lot: Int?, all: [Link], picked: Pick?, on.pick: Pick) {
  live pieces = desk.parcel.rough.keys().filter(it => desk.parcel.lot_of_piece(it) == lot)
  live stones = desk.parcel.polished.keys().filter(it => desk.parcel.lot_of_stone(it) == lot)
  live threads = all.filter(link => desk.parcel.lot_of_piece(link.piece) == lot)
  live lit = @threads.filter(link => is_lit(link, picked))

  <div class="sides">
    <ul class="rough">
      for number in @pieces {
        piece = desk.parcel.rough.get(number) else continue
        <Tile
          tag={rough_tag(number)}
          stone={piece}
          status={piece_status(fate(desk.parcel, desk.ranking, number))}
          is_picked={picked == :rough(number)}
          lit_by={@lit.first_where(link => link.piece == number)?.strength}
          on.pick={on.pick(:rough(number))}
        >
          <RoughGem stone={piece} number={number} span={desk.span}/>
        </Tile>
      }
    </ul>
    <Threads pieces={@pieces} stones={@stones} threads={@threads} picked={picked}/>
    <ul class="polished">
      for number in @stones {
        gem = desk.parcel.polished.get(number) else continue
        <Tile
          tag={polished_tag(number)}
          stone={gem.stone}
          status={stone_status(desk.parcel, desk.ranking, number)}
          is_picked={picked == :polished(number)}
          lit_by={@lit.first_where(link => link.stone == number)?.strength}
          on.pick={on.pick(:polished(number))}
        >
          <PolishedGem stone={gem.stone} cut={gem.cut} span={desk.span}/>
        </Tile>
      }
    </ul>
  </div>
}

// `lit_by` is the line that joins this tile to what's picked.
view Tile(
  tag: Str,
  stone: Stone,
  status: Status,
  is_picked: Bool,
  lit_by: Strength?,
  on.pick,
  children: view(),
) {
  <li>
    <button
      class="plain tile"
      class.lit={lit_by is not none and not is_picked}
      data-tone={lit_by?.name}
      data-tag={tag}
      aria-label="{tag}, {stone.summary()}, {status.text}"
      aria-pressed={is_picked}
      on.click={on.pick()}
    >
      children()
      <span class="words">
        <span><b>{tag}</b> " {carats(stone.weight)}"</span>
        <small>{stone.name()}</small>
        <StatusBadge status={status}/>
      </span>
    </button>
  </li>
}

// Every tile is one unit high, so the lines can be placed without measuring the page.
view Threads(pieces: [Int], stones: [Int], threads: [Link], picked: Pick?) {
  live rows = max(1, max(pieces.size, stones.size))

  <svg class="threads" viewBox="0 0 1 {@rows}" preserveAspectRatio="none" aria-hidden="true">
    for link in threads key (link.piece, link.stone) {
      is_its_own = is_lit(link, picked)
      if link.strength == :uncertain and not is_its_own and threads.size > max_threads { continue }
      from = F64(pieces.find(link.piece) else continue) + 0.5
      to = F64(stones.find(link.stone) else continue) + 0.5
      <path
        d="M0 {from} C0.5 {from} 0.5 {to} 1 {to}"
        data-link="{rough_tag(link.piece)}-{polished_tag(link.stone)}"
        data-tone={link.strength.name}
        class.lit={is_its_own}
      />
    }
  </svg>
}
