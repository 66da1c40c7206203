// Reads the tray and the panels back, and compares them with trying every arrangement.
import test_tabs { BrowserTab, css }
import ../rules/accusing { is_accusing }
import ../rules/model { Arrangement, arrangements, plain_yield, plausible, strays_waited_for }
import ../rules/parcel { Parcel }
import ../rules/samples { drawn_parcel, gem, parcel_of }
import ../rules/stone { Cut, Kind }
import ../testing/saved { open_parcel }

with test_tabs

fn expect_stone_shown(tab: BrowserTab, parcel: Parcel, number: Int, all: [Arrangement]) {
  origins = Set.of(plausible(all).map(it => it.origins[number]))
  pieces = parcel.rough.keys().filter(piece => origins.has(piece))
  (tone, badge, advice) = match (parcel.polished[number].origin, pieces[..]) {
    (some(piece), _) => ("confirmed", "From R{piece}", "")
    (_, []) => ("quiet", "No origin found", "Check both lists for a slip")
    _ if origins.size > 1 =>
      ("uncertain", "Uncertain", "It could equally be from {tie_text(pieces, origins.has(none))}. ")
    else => ("likely", "Likely R{pieces[0]}", ", R{pieces[0]} fits best.")
  }

  tab.click(css("[data-tag=P{number}]"))
  expect tab.texts(css("[data-tag=P{number}] .verdict[data-tone={tone}]")) == [badge]
  expect tab.texts(css(".advice")).join("").contains(advice)
  expect tab.count(css("path[data-link$=-P{number}]")) == pieces.size
  for piece in pieces {
    expect tab.attribute(css("[data-link=R{piece}-P{number}]"), "data-tone") == tone
  }

  // Each piece that's possible has a card, and those in the running have the stone's own tone.
  possible = parcel.rough.keys().filter(piece => all.any(it => it.origins[number] == piece))
  expect card_tags(tab, ".pairing") == possible.map(piece => "R{piece}")
  expect card_tags(tab, ".pairing[data-tone={tone}]:not([data-tone=quiet])")
    == pieces.map(piece => "R{piece}")
  expect tab.count(css(".pairing .primary")) == if tone == "likely" { 1 } else { 0 }
  expect not is_accusing(tab.screen())
}

fn tie_text(pieces: [Int], may_have_none: Bool) -> Text {
  var names = pieces.map(piece => "R{piece}")
  if may_have_none { names.push("a piece that isn't listed") }
  last = names.pop() else ""
  "{names.join(", ")} or {last}"
}

fn card_tags(tab: BrowserTab, cards: Str) -> List<Text> {
  tab.texts(css("{cards} h3")).map(heading => Text(heading.cut(' ').0)).sorted()
}

fn expect_piece_shown(tab: BrowserTab, parcel: Parcel, piece: Int, all: [Arrangement]) {
  (close, confirmed) = (plausible(all), parcel.stones_from(piece))
  giving_more = close.count(it => it.stones_from(piece).size > confirmed.size)
  tab.click(css("[data-tag=R{piece}]"))
  badge = tab.texts(css("[data-tag=R{piece}] .verdict")).join("")
  panel = tab.texts(css("aside")).join("")
  if not confirmed.is_empty() {
    it = plain_yield(parcel, piece, confirmed)
    strays = strays_waited_for(parcel, close, piece)
    named = tab.texts(css("aside .strays")).join("")
    expect parcel.polished.keys().filter(number => named.contains("P{number}")) == strays

    may_rise = giving_more > 0 or not strays.is_empty()
    expect badge == "{it.tenths / 10}.{it.tenths % 10}% {if may_rise { "so far" } else { "yield" }}"
    expect panel.contains("its yield could rise") == may_rise
    expect panel.contains("A low one isn't proof") == (not may_rise and it.tenths < it.low)
    expect panel.contains("Below the usual range") == (not may_rise and it.tenths < it.low)
    expect panel.contains("In the usual range") == (it.low <= it.tenths <= it.high)
  } else if giving_more == 0 {
    expect badge == "No stone matched" and panel.contains("It may still be with the cutter.")
  } else if giving_more < close.size {
    expect badge == "Uncertain" and panel.contains("The numbers can't tell whether")
  } else {
    sure = parcel.polished.keys().filter(number => close.all(it => it.origins[number] == piece))
    expect badge
      == if sure.is_empty() { "Uncertain" } else { "Likely {sure.map(it => "P{it}").join(" + ")}" }
    expect panel.contains("A stone seems to have come back")
  }

  stones = parcel.polished.keys().filter(number => all.any(it => it.origins[number] == piece))
  expect tab.texts(css(".suitor .name")).map(name => Text(name.cut(' ').0)).sorted()
    == stones.map(it => "P{it}")
  expect not is_accusing(tab.screen())
}

fn expect_shown(parcel: Parcel) {
  (tab, all) = (open_parcel(parcel), arrangements(parcel))
  for number, _ in parcel.polished { expect_stone_shown(tab, parcel, number, all) }
  for piece, _ in parcel.rough { expect_piece_shown(tab, parcel, piece, all) }
}

test "every stone and piece is shown as trying every arrangement would have it" {
  set_time_limit(120s)
  expect_shown(drawn_parcel(each(0..12)))
}

test "so are a three-way tie, a tie with no origin, and a low yield that's final or may rise" {
  set_time_limit(120s)
  var low =
    parcel_of([gem(1000), gem(1000, kind: :topaz)], [gem(150), gem(180), gem(150, kind: :topaz)])
  low.confirm(1, 1)
  low.confirm(3, 2)
  tie = parcel_of([gem(520), gem(500), gem(5000), gem(510)], [gem(200)])
  expect_shown(each(tie, parcel_of([gem(300)], [gem(151), gem(150)]), low))
}

test "so is a low yield that waits for some strays, and not for others" {
  set_time_limit(120s)
  var parcel = parcel_of(
    [gem(1000), gem(500), gem(1000)],
    [gem(150), gem(100), gem(300), gem(180, color: :red), gem(450, color: :red)],
  )
  for number in 1..=3 { parcel.confirm(number, number) }
  expect_shown(parcel)
}

test "a stone that's a hundredth too heavy for what's left of a piece isn't offered" {
  var parcel = parcel_of([gem(300)], [gem(120), gem(180), gem(181)])
  parcel.confirm(1, 1)
  tab = open_parcel(parcel)
  expect tab.is_visible("Confirm P2 is from R1")
  tab.click(css("[data-tag=P3]"))
  expect tab.is_visible("Only 1.80 ct of it is left after its confirmed stones.")
  expect tab.count(css("aside button[aria-label^=Confirm]")) == 0
}

test "a third stone from one piece can be confirmed by hand, and counts in its yield" {
  var parcel = parcel_of([gem(1000)], List.filled(3, gem(130)))
  parcel.confirm(1, 1)
  parcel.confirm(2, 1)
  tab = open_parcel(parcel)
  expect tab.is_visible("It has already given two stones or more.")
  tab.click("Confirm anyway: R1")
  expect tab.texts(css(".figure")) == ["39.0% yield from P1, P2 and P3"]
  tab.click(css("[data-tag=R1]"))
  expect tab.texts(css(".figure")) == ["39.0% yield, 3.90 ct of 10.00 ct"]
}

test "a piece of no known kind that gave a sapphire isn't offered for a spinel" {
  var parcel = parcel_of([gem(1000, kind: :unknown)], [gem(200), gem(200, kind: :spinel)])
  parcel.confirm(1, 1)
  tab = open_parcel(parcel)
  expect tab.is_visible("It has already given a different kind of gem.")
  expect tab.count(css("aside button[aria-label^=Confirm]")) == 0
}

test "a card says that heat turns geuda blue, and doesn't say so of moonstone" {
  set_time_limit(120s)
  (kind, stone, cut, reason) = each(
    (
      Kind.moonstone,
      gem(250, kind: :moonstone),
      Cut.cabochon,
      "The rough was milky, a nearby color",
    ),
    (Kind.corundum, gem(180), Cut.oval, "Milky rough can turn blue with heat"),
    (Kind.unknown, gem(180), Cut.oval, "Milky rough can turn blue with heat"),
  )
  var parcel = parcel_of([gem(500, color: :milky, kind: kind)], [])
  parcel.add_polished(stone, cut)
  tab = open_parcel(parcel)
  expect tab.texts(css("[data-tag=P1] .verdict")) == ["Likely R1"]
  expect tab.texts(css(".reasons li"))[0] == reason
}
