// What several scenes read from a screen, or do there.
import test_tabs { BrowserTab, css }
import ../share/field { PlotNumber }

// The numbers of the plots on the walk, in its order.
pub fn stops(tab: BrowserTab) -> Text { tab.texts(css(".stake")).join(" ") }

// The verdicts on the variety that's picked.
pub fn findings(tab: BrowserTab) -> Text { tab.texts(css(".findings > *")).join(" ") }

pub fn tick(tab: BrowserTab, numbers: [PlotNumber]) {
  for number in numbers { tab.click("Select {number}") }
}
