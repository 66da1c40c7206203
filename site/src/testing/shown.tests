// For page tests: reads back what the tray and Yields show.
import test_tabs { BrowserTab, css }

// Goes to Pairing, and reads the badges in a part of the tray.
pub fn badges(tab: BrowserTab, within: Str = ".tray") -> List<Text> {
  tab.click("Pairing")
  tab.texts(css("{within} .verdict"))
}

// The same for one piece, stone or lot.
pub fn badge_of(tab: BrowserTab, tag: Str) -> Text {
  badges(tab, within: "[data-tag={tag}]").join("")
}

// On Yields, the lines of the summary under the heading that starts with these words.
pub fn summary(tab: BrowserTab, heading: Str) -> List<Text> {
  at = tab.texts(css(".stats dt")).find_where(it => it.starts_with(heading))
    else panic("the summary has no such heading")
  tab.texts(css(".stats > :nth-child({at + 1}) dd"))
}

// Goes to Yields, and reads each row's badge, the parcel's yield and the questions' headings. A
// row's remark, if it's asked for, follows its badge.
pub fn report(tab: BrowserTab, with_remarks: Bool = false) -> List<Text> {
  tab.click("Yields")
  rows = if with_remarks { ".yield :is(.verdict, small:not(.strays))" } else { ".yield .verdict" }
  tab.texts(css(rows)) + summary(tab, "Yield")[..1] + tab.texts(css(".questions h3"))
}
