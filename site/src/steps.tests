// Steps that the page tests share.
import csv
import test_tabs { BrowserTab, css, open_tab }

// Types a whole collection. The rare counts that aren't given are zero.
pub fn enter_counts(tab: BrowserTab, words: Int, forms: Int, rare: [Int]) {
  tab.type("Words in all", "{words}")
  tab.type("Distinct forms", "{forms}")
  for i in 0..10 { tab.type(css("#rare-{i}"), "{rare.get(i) else 0}") }
}

pub const assumption_about_order = "This assumes that words come in no special order. Real speakers return to their own topics, so expect less coverage and a higher cost."

pub const assumption_about_recordings = "This assumes that new recordings are like the ones you have. New regions, speakers or topics will cost more."

pub fn load_example(tab: BrowserTab, title: Str) {
  tab.click("Examples")
  tab.click(title)
}

pub fn open_example_by_recording() -> BrowserTab {
  tab = open_tab("/")
  load_example(tab, "Interviews by recording")
  tab
}

// Copies the link, and gives the address at which a tab opens it.
pub fn copy_address(tab: BrowserTab) -> Text {
  tab.click("Copy link")
  link = tab.copied() else panic("nothing was copied")
  "/?{link.cut('?').1 else ""}"
}

// Downloads the comparison, and gives its cells. An empty row has one empty cell.
pub fn download(tab: BrowserTab) -> List<List<Text>> {
  tab.click("Download CSV")
  file = tab.downloads().last() else panic("nothing was downloaded")
  text = file.text()
  var reader = csv.reader_with_blank_lines(text, ',')
  reader.read_all()
}

// Chooses "By recording", and types the counts that it adds to those of `enter_counts`.
pub fn enter_recordings(tab: BrowserTab, recordings: Int, unshared_words: Int) {
  tab.click("By recording")
  tab.type("Recordings", "{recordings}")
  tab.type("Unshared words", "{unshared_words}")
}

// What the form shows, from the words down to the tenth rare count.
pub fn shown_counts(tab: BrowserTab) -> Text {
  var ids: List<Text> = ["words", "forms"]
  if tab.is_checked("By recording") { ids += ["recordings", "unshared-words"] }
  for i in 0..10 { ids.push("rare-{i}") }
  ids.map(id => tab.value(css("#{id}"))).join(" ").trim()
}

// The hours, the money left over, the words, the new forms and the coverage that the money buys.
pub fn grant_figures(tab: BrowserTab) -> List<Text> { tab.texts(css(".grant dd")) }
