// What the page tests share.
import test_tabs { BrowserTab, css }

// The page's headline, of which there's just one.
pub fn verdict(tab: BrowserTab) -> Text {
  headlines = tab.texts(css("#verdict h2"))
  expect headlines.size == 1
  headlines[0]
}
