// What the page tests share.
import test_tabs { BrowserTab, css, open_tab }
import ./link
import ./rules/comparison { Comparison }
import ./rules/household { Household }

pub fn link_to(pair: Comparison) -> Text { "/#{link.write(pair)}" }

pub fn open_comparison(pair: Comparison) -> BrowserTab { open_tab(link_to(pair)) }

// The example's cars, for another family.
pub fn open_household(home: Household) -> BrowserTab { open_comparison(Comparison { home }) }

pub const verdict_selector = "#verdict h2"
pub const example_verdict = "Plug-in hybrid saves $2,551 over 10 years"

// The page's headline, of which there's just one.
pub fn verdict(tab: BrowserTab) -> Text {
  headlines = tab.texts(css(verdict_selector))
  expect headlines.size == 1
  headlines[0]
}
