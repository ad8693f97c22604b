// Steps and texts that the counter's page tests share.
import test_tabs { BrowserTab, css, open_tab }

// Drops these files on the counter at once. Each is a name and its bytes.
pub fn drop_together(tab: BrowserTab, files: [(Text, List<u8>)]) {
  for (name, bytes) in files { tab.add_file(name, "text/plain", bytes) }
  tab.drop_files(css(".counter"), files.map(((name, _)) => name))
}

// Drops these files on the counter in turn. Each is a name and a text.
pub fn drop_each(tab: BrowserTab, files: [(Text, Text)]) {
  for (name, text) in files { drop_together(tab, [(name, text.bytes)]) }
}

pub fn counter_with(files: [(Text, Text)]) -> BrowserTab {
  tab = open_tab("/")
  tab.click("Count a text")
  drop_each(tab, files)
  tab
}

// What the counter says became of each text, as it lists them.
pub fn reports(tab: BrowserTab) -> List<Text> { tab.texts(css(".counter li span")) }

// The recordings, the words skipped and left out, and any warnings.
pub fn totals(tab: BrowserTab) -> Text { tab.texts(css("#totals")).join(" ") }

// The words and the forms.
pub fn tally(tab: BrowserTab) -> Text { tab.texts(css("#tally")).join(" ") }

pub const skip_box = "Skip speaker names, time stamps and notes"

// The text "w1 w2 w3", from one number to another.
pub fn numbered(first: Int, last: Int) -> Text {
  List.filled_by(last - first + 1, i => "w{first + i}").join(" ")
}

pub const elan = `<?xml version="1.0"?><ANNOTATION_VALUE>já já nei</ANNOTATION_VALUE>`
