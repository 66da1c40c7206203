import test_tabs { BrowserTab, css, role }
import ../rules/samples { as_lot, gem, parcel_of, sapphires }
import ../testing/saved { open_parcel, saved_parcel }
import ../testing/steps { tick }

with test_tabs

// Ticks everything, and returns the reason if that's refused.
fn make_whole_lot(tab: BrowserTab) -> Text? {
  for step in ["Make a lot…", "Tick all rough pieces", "Tick all polished stones", "Make L1"] {
    tab.click(step)
  }

  tab.texts(role(:alert)).first()
}

const no_way = "The lot's stones wouldn't all fit. However they were shared out, a piece would be outweighed or would give two minerals."

test "a lot is refused if its stones can't be shared, though they weigh less than its pieces" {
  parcel = sapphires([500, 100], [300, 201])
  tab = open_parcel(parcel)
  expect make_whole_lot(tab) == no_way and saved_parcel(tab) == parcel
  tick(tab, ["P2"])
  expect not tab.is_visible(role(:alert))

  lighter = open_parcel(sapphires([500, 100], [300, 200]))
  expect make_whole_lot(lighter) is none
  expect lighter.texts(css("[data-tag=L1] .verdict")) == ["100.0% yield"]
}

test "a lot is refused if a piece would give two minerals, or a stone that it was turned down for" {
  set_time_limit(120s)
  (unsure, stones) = (gem(500, kind: :unknown), [gem(180), gem(180, kind: :spinel)])
  expect make_whole_lot(open_parcel(parcel_of([unsure, gem(500, kind: :garnet)], stones))) == no_way

  var parcel = parcel_of([unsure, gem(500, kind: :spinel)], stones)
  expect make_whole_lot(open_parcel(parcel)) is none
  parcel.turn_down(1, 1)
  expect make_whole_lot(open_parcel(parcel))
    == "Each of the lot's pieces would be ruled out or turned down for P1."
}

test "a refusal for not knowing says so" {
  expect make_whole_lot(open_parcel(sapphires(List.filled(12, 500), List.filled(13, 300))))
    == "With more than 12 unpaired stones in the lot, the page couldn't tell whether they would all fit its pieces."
}

test "a lot settles the rest, and its pieces can't be ticked for a second one" {
  tab = open_parcel(sapphires([500, 500, 500], [180, 180, 180]))
  tab.click("Make a lot…")
  tick(tab, ["R1", "P1", "P2"])
  tab.click("Make L1")
  expect tab.texts(role(:alert)) == ["A lot needs two or more pieces, and one or more stones."]
  tick(tab, ["R2"])
  tab.click("Make L1")
  expect tab.texts(css("[data-tag=P3] .verdict")) == ["Likely R3"]
  expect tab.texts(css(".members")) == ["R1 and R2 gave P1 and P2."]

  tab.click("Make a lot…")
  expect tab.is_disabled(css("[data-tick=R2]")) and not tab.is_disabled(css("[data-tick=R3]"))
  tab.click("Tick all rough pieces")
  expect tab.texts(css(".counts")) == ["1 piece, 0 stones"]
}

test "a confirmed pair is ticked as a whole, and stays paired when it's taken out of its lot" {
  var parcel = as_lot(sapphires([500, 500, 900], [180, 180, 170, 160]))
  parcel.confirm(3, 3)
  parcel.confirm(4, 3)
  tab = open_parcel(parcel)
  tab.click("Change L1…")
  tick(tab, [each("R3", "P4")])
  expect tab.texts(css(".counts")) == ["2 pieces, 2 stones"]
  tab.click("Save")
  parcel.change_lot(1, Members { pieces: [1, 2], stones: [1, 2] })
  expect saved_parcel(tab) == parcel
  expect tab.texts(css("[data-tag=R3] .verdict")) == ["36.7% yield"]
}
