// Steps that the page tests share.
import test_tabs { BrowserTab, css }

// Types a whole collection. The rare counts that aren't given are zero.
pub fn enter_counts(tab: BrowserTab, words: Int, forms: Int, rare: [Int]) {
  tab.type("Words in all", "{words}")
  tab.type("Distinct forms", "{forms}")
  for i in 0..10 { tab.type(css("#rare-{i}"), "{rare.get(i) else 0}") }
}
