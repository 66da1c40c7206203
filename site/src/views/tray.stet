// The rough pieces and the polished stones side by side, with a line for each pairing.
import ../desk
import ../drawing/gems { PolishedGem, RoughGem }
import ../rules/account { fate }
import ../rules/links { links }
import ../rules/measures { carats }
import ../rules/parcel { polished_tag, rough_tag }
import ../rules/status { Status, piece_status, stone_status }
import ../rules/stone { Stone }
import ./labels { StatusBadge }

// Beyond this many lines the tray is a tangle, so uncertain ones are drawn only for what's picked.
const max_threads = 30

pub type Pick = rough(Int) | polished(Int)

pub view Tray(picked: Pick?, on.pick: Pick) {
  <section class="tray dark" aria-label="Pairing tray">
    <h2 class="rough">"Rough out"</h2>
    <ul class="rough">
      for number, piece in desk.parcel.rough key number {
        <Tile
          tag={rough_tag(number)}
          stone={piece}
          status={piece_status(fate(desk.parcel, desk.ranking, number))}
          is_picked={picked == :rough(number)}
          on.pick={on.pick(:rough(number))}
        >
          <RoughGem stone={piece} number={number} span={desk.span}/>
        </Tile>
      }
    </ul>
    <Threads picked={picked}/>
    <h2 class="polished">"Polished back"</h2>
    <ul class="polished">
      for number, gem in desk.parcel.polished key number {
        <Tile
          tag={polished_tag(number)}
          stone={gem.stone}
          status={stone_status(desk.parcel, desk.ranking, number)}
          is_picked={picked == :polished(number)}
          on.pick={on.pick(:polished(number))}
        >
          <PolishedGem stone={gem.stone} cut={gem.cut} span={desk.span}/>
        </Tile>
      }
    </ul>
    <p class="legend">
      <span data-tone="confirmed">"Confirmed"</span>
      <span data-tone="likely">"Likely"</span>
      <span data-tone="uncertain">"Uncertain"</span>
    </p>
  </section>
}

view Tile(tag: Str, stone: Stone, status: Status, is_picked: Bool, on.pick, children: view()) {
  <li>
    <button
      class="plain tile"
      data-tag={tag}
      aria-label="{tag}, {stone.summary()}, {status.text}"
      aria-pressed={is_picked}
      on.click={on.pick()}
    >
      children()
      <span class="words">
        <span><b>{tag}</b> " {carats(stone.weight)}"</span>
        <small>{stone.name()}</small>
        <StatusBadge status={status}/>
      </span>
    </button>
  </li>
}

// Every tile is one unit high, so the lines can be placed without measuring the page.
view Threads(picked: Pick?) {
  live pieces = desk.parcel.rough.keys()
  live stones = desk.parcel.polished.keys()
  live threads = links(desk.parcel, desk.ranking)
  live rows = max(1, max(@pieces.size, @stones.size))

  <svg class="threads" viewBox="0 0 1 {@rows}" preserveAspectRatio="none" aria-hidden="true">
    for link in @threads key (link.piece, link.stone) {
      is_lit = picked == :rough(link.piece) or picked == :polished(link.stone)
      if link.strength == :uncertain and not is_lit and @threads.size > max_threads { continue }
      from = F64(@pieces.find(link.piece) else continue) + 0.5
      to = F64(@stones.find(link.stone) else continue) + 0.5
      <path
        d="M0 {from} C0.5 {from} 0.5 {to} 1 {to}"
        data-link="{rough_tag(link.piece)}-{polished_tag(link.stone)}"
        data-tone={link.strength.name}
        class.lit={is_lit}
      />
    }
  </svg>
}
