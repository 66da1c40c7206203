// A low yield waits for a stone that has no origin on the list, and that could be from its piece.
import test_tabs { BrowserTab, css }
import ../rules/parcel { Parcel }
import ../rules/samples { gem, parcel_of }
import ../rules/stone { Stone }
import ./saved { open_parcel }

with test_tabs

// R1's badge, its remark, the parcel's yield and the headings of the questions.
fn report(tab: BrowserTab) -> (Text, Text, Text, List<Text>) {
  tab.click("Yields")
  (
    tab.texts(css(".yield .verdict"))[0],
    tab.texts(css(".yield small"))[0],
    tab.texts(css(".stats dd"))[4],
    tab.texts(css(".questions h3")),
  )
}

fn decide(tab: BrowserTab, number: Int, button: Str) {
  tab.click("Pairing")
  tab.click(css("[data-tag=P{number}]"))
  tab.click(button)
}

// P1 is confirmed from R1, at 15.0%.
fn low_with(other: Stone) -> Parcel {
  var parcel = parcel_of([gem(1000)], [gem(150), other])
  parcel.confirm(1, 1)
  parcel
}

const rising = "It could still rise"

test "a low yield waits for a third stone" {
  var parcel = parcel_of([gem(2000)], [gem(220), gem(200), gem(210)])
  parcel.confirm(1, 1)
  parcel.confirm(2, 1)
  tab = open_parcel(parcel)
  expect report(tab) == ("21.0% so far", rising, "21.0% so far", ["No origin found"])
  expect tab.has_text(css(".questions p"), "I can't find the rough piece for P3 ")

  decide(tab, 3, "Confirm anyway: R1")
  expect report(tab) == ("31.5% yield", "In the usual range", "31.5%", [])
}

test "a low yield waits for a half of a very different color" {
  tab = open_parcel(low_with(gem(180, color: :yellow)))
  expect report(tab) == ("15.0% so far", rising, "15.0% so far", ["No origin found"])
}
