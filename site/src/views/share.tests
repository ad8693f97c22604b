import test_tabs { BrowserTab, css, open_tab }
import ../steps { copy_address, grant_figures, open_example_by_recording }

with test_tabs

// Today's links.

fn colleagues_address() -> Text {
  tab = open_tab("/", browser: "sender")
  tab.type("Coverage goal (%)", "94 %")
  tab.type("Distinct forms", "48.800")
  tab.type("Currency", "€&#")
  copy_address(tab)
}

test "a link shows a colleague the same budget, which they can then change" {
  tab = open_tab(colleagues_address())
  expect tab.value("Distinct forms") == "48.800"
  expect tab.texts(css(".figures dd"))[2..] == ["23 hours", "1,748,000 €&#"]
  expect tab.address() == "/"
  tab.type("Currency", "kr")
  tab.reload()
  expect tab.value("Currency") == "kr"
}

test "a link asks before it replaces someone's work" {
  address = colleagues_address()
  tab = open_tab("/")
  tab.type("Once", "33000")
  tab.visit(address)
  tab.click("Keep mine")
  expect tab.value("Once") == "33000"
  tab.visit(address)
  tab.click("Open them")
  expect tab.value("Once") == "32,987"
}

test "a link to what the browser already holds opens without asking" {
  tab = open_tab("/")
  tab.type("Coverage goal (%)", "94")
  address = copy_address(tab)
  expect tab.is_visible("Copied a link to these counts, goal and prices.")
  tab.visit(address)
  expect not tab.is_visible("Open them") and tab.address() == "/"
  expect tab.texts(css(".goal dd"))[2..] == ["23 hours", "1,748,000 ISK"]
}

test "a reload or a link gives the same page by recording, and keeps the counts by word" {
  sender = open_example_by_recording()
  shown = sender.texts(css("main"))
  address = copy_address(sender)
  sender.reload()
  for tab in [sender, open_tab(address, browser: "colleague")] {
    expect tab.is_checked("By recording") and tab.texts(css("main")) == shown
    tab.click("By word")
    expect tab.value("Once") == "44,689" and tab.texts(css("#coverage strong")) == ["90.8%"]
  }
}

test "a reload or a link gives the same card for the money" {
  sender = open_tab("/")
  sender.type("Money to spend", "3.000.000")
  shown = sender.texts(css(".grant"))
  address = copy_address(sender)
  expect sender.is_visible("Copied a link to these counts, goal, prices and money to spend.")
  sender.reload()
  for tab in [sender, open_tab(address, browser: "colleague")] {
    expect tab.value("Money to spend") == "3.000.000" and tab.texts(css(".grant")) == shown
    expect grant_figures(tab)[0] == "39 hours"
  }
}

// Each kind of link. These are written out, and mustn't be edited, since links that have already
// been sent have to go on working.

const archive_before_ways = `{"counts":{"words":"486,000","forms":"48,763","rare":["32,987","6,112","2,486","1,391","880","573","492","375","315","243"]},"goal":"94","prices":{"words_per_hour":"9,000","recording":"16,000","transcription":"60,000","currency":"ISK"}}`

const nine_words_before_ways =
  `{"counts":{"words":"9","forms":"9","rare":["9","0","0","0","0","0","0","0","0","0"]},`
    + `"goal":"50","prices":{"words_per_hour":"100","recording":"1","transcription":"2","currency":"kr"}}`

const interviews_before_amount = `{"counts":{"words":"486,000","forms":"75,371","rare":["44,689","13,229","5,669","2,924","1,811","1,190","835","624","472","392"],"by_recording":{"recordings":"54","unshared_words":"67,442","rare":["53,870","9,747","3,730","1,829","1,170","808","593","445","336","300"]}},"goal":"90","prices":{"words_per_hour":"9,000","recording":"16,000","transcription":"60,000","currency":"ISK"},"way":"by_recording"}`

const nine_words_before_amount =
  `{"counts":{"words":"9","forms":"8","rare":["7","1","0","0","0","0","0","0","0","0"],`
    + `"by_recording":{"recordings":"5","unshared_words":"9","rare":["8","0","0","0","0","0","0","0","0","0"]}},`
    + `"goal":"50","prices":{"words_per_hour":"100","recording":"1","transcription":"2","currency":"kr"},"way":"by_recording"}`

const interviews_with_amount =
  interviews_before_amount.replace(`"by_recording"}`, `"by_recording","amount":"76,000"}`)

fn address_of(entries: Str) -> Text {
  link: Href = "/?entries={entries}"
  "{link}"
}

fn is_called_damaged(tab: BrowserTab) -> Bool {
  tab.is_visible("That link is damaged, so its figures aren't shown.")
}

// The first rare count, the chance of a new word and the money to spend.
fn glance(tab: BrowserTab) -> List<Text> {
  [tab.value(css("#rare-0")), tab.texts(css("#chance"))[0], tab.value("Money to spend")]
}

test "each kind of link opens if it's whole" {
  (entries, shown) = each<(Text, List<Text>)>(
    (nine_words_before_ways, ["9", "100%", ""]),
    (nine_words_before_amount, ["8", "100%", ""]),
    (interviews_with_amount, ["53,870", "13.9%", "76,000"]),
  )

  tab = open_tab(address_of(entries))
  expect not is_called_damaged(tab) and glance(tab) == shown
}

test "older entries open with their own figures and no amount, whether linked or saved" {
  (entries, way, budget) = each<(Text, Text, List<Text>)>(
    (archive_before_ways, "By word", ["23 hours", "1,748,000 ISK"]),
    (interviews_before_amount, "By recording", ["82 hours", "6,232,000 ISK"]),
  )

  (linked, saved) = (open_tab(address_of(entries), browser: "colleague"), open_tab("/"))
  saved.store(:local, "how-much-more-text", entries)
  saved.reload()
  for tab in [linked, saved] {
    expect tab.texts(css(".goal dd"))[2..] == budget
    expect tab.is_checked(way) and tab.value("Money to spend") == ""
  }
}

test "an older link asks before it blanks someone's amount" {
  address = address_of(each(archive_before_ways, interviews_before_amount))
  tab = open_tab("/")
  tab.type("Money to spend", "3,000,000")
  for (answer, amount) in [("Keep mine", "3,000,000"), ("Open them", "")] {
    tab.visit(address)
    expect tab.has_text(css("dialog"), "replace the counts, goal, prices and money to spend")
    tab.click(answer)
    expect tab.value("Money to spend") == amount
  }
}

// Damaged links.

fn expect_refused(address: Str) {
  tab = open_tab(address)
  expect is_called_damaged(tab) and glance(tab) == ["32,987", "6.79%", ""]
}

test "a link is refused if it's cut short, or has lost a price on the way" {
  address = colleagues_address()
  expect_refused(
    each(address.first_bytes(60), address.replace("transcription", "transcrip%20tion"))
  )
}

test "a link is refused if any entry has lost its name" {
  name = each(
    "counts",
    "words",
    "forms",
    "rare",
    "goal",
    "prices",
    "words_per_hour",
    "recording",
    "transcription",
    "currency",
  )

  expect_refused(address_of(nine_words_before_ways.replace("\"{name}\"", `"x"`)))
}

test "a link that has only some of the newer entries isn't taken for an older one" {
  rare = `,"rare":["8","0","0","0","0","0","0","0","0","0"]`
  entries = each(
    nine_words_before_amount.replace(`,"way":"by_recording"`, ""),
    nine_words_before_amount.replace(
      `,"by_recording":{"recordings":"5","unshared_words":"9"` + rare + `}`,
      "",
    ),
    nine_words_before_amount.replace(`"recordings":"5",`, ""),
    nine_words_before_amount.replace(`,"unshared_words":"9"`, ""),
    nine_words_before_amount.replace(rare, ""),
    interviews_with_amount.replace("amount", "amo unt"),
    interviews_with_amount.replace(`,"way":"by_recording"`, ""),
    interviews_with_amount.replace(`"goal":"90",`, ""),
    archive_before_ways.replace(`}}`, `},"amount":"76,000"}`),
  )

  expect_refused(address_of(entries))
}
