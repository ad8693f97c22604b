import test_tabs { css, open_tab }
import ./steps { enter_counts }

with test_tabs

test "a half-filled form survives a reload, and shows in a second tab" {
  tab = open_tab("/")
  tab.type("Coverage goal (%)", "94")
  tab.type("Twice", "")
  tab.type("Cost to record", "0")
  tab.reload()
  expect tab.is_visible("1 count to go")
  open_tab("/").type("Twice", "6112")
  expect tab.texts(css(".figures dd"))[2..] == ["23 hours", "1,380,000 ISK"]
}

test "the page works when nothing can be saved" {
  tab = open_tab("/")
  tab.set_storage_full(true)
  enter_counts(tab, 1000, 300, [200, 50, 20])
  expect tab.texts(css("#chance")) == ["20.0%"]
}
