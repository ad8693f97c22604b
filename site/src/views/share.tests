import test_tabs { css, open_tab }
import ../steps { grant_figures, open_example_by_recording }

with test_tabs

fn copied_address() -> Text {
  tab = open_tab("/", browser: "sender")
  tab.type("Coverage goal (%)", "94 %")
  tab.type("Distinct forms", "48.800")
  tab.type("Currency", "€&#")
  tab.click("Copy link")
  link = tab.copied() else panic("nothing was copied")
  "/?{link.cut('?').1 else ""}"
}

test "a link shows a colleague the same budget, which they can then change" {
  tab = open_tab(copied_address())
  expect tab.value("Distinct forms") == "48.800"
  expect tab.texts(css(".figures dd"))[2..] == ["23 hours", "1,748,000 €&#"]
  expect tab.address() == "/"
  tab.type("Currency", "kr")
  tab.reload()
  expect tab.value("Currency") == "kr"
}

test "a link asks before it replaces someone's work" {
  address = copied_address()
  tab = open_tab("/")
  tab.type("Once", "33000")
  tab.visit(address)
  tab.click("Keep mine")
  expect tab.value("Once") == "33000"
  tab.visit(address)
  tab.click("Open them")
  expect tab.value("Once") == "32,987"
}

test "a link to what the browser already holds opens without asking" {
  tab = open_tab("/")
  tab.type("Coverage goal (%)", "94")
  tab.click("Copy link")
  expect tab.is_visible("Copied a link to these counts, goal and prices.")
  link = tab.copied() else panic("nothing was copied")
  tab.visit("/?{link.cut('?').1 else ""}")
  expect not tab.is_visible("Open them") and tab.address() == "/"
  expect tab.texts(css(".goal dd"))[2..] == ["23 hours", "1,748,000 ISK"]
}

test "a link that's cut short says so" {
  tab = open_tab(copied_address().first_bytes(60))
  expect tab.is_visible("That link is damaged, so its figures aren't shown.")
}

test "a link that has lost a price doesn't show the placeholder as the sender's" {
  tab = open_tab(copied_address().replace("transcription", "transcrip%20tion"))
  expect tab.is_visible("That link is damaged, so its figures aren't shown.")
}

// This is written out, since links that have already been sent have to go on working.
const sent = `{"counts":{"words":"9","forms":"9","rare":["9","0","0","0","0","0","0","0","0","0"]},`
  + `"goal":"50","prices":{"words_per_hour":"100","recording":"1","transcription":"2","currency":"kr"}}`

test "a link opens if it's whole, and is refused if any entry is missing" {
  lost = each(
    "nothing",
    "counts",
    "words",
    "forms",
    "rare",
    "goal",
    "prices",
    "words_per_hour",
    "recording",
    "transcription",
    "currency",
  )
  entries = sent.replace("\"{lost}\"", `"x"`)
  query: Href = "?entries={entries}"
  tab = open_tab("/{query}")
  expect tab.is_visible("That link is damaged, so its figures aren't shown.") == (lost != "nothing")
  expect tab.value("Once") == if lost == "nothing" { "9" } else { "32,987" }
}

// An earlier version of the page wrote this.
const earlier_entries = `{"counts":{"words":"486,000","forms":"48,763","rare":["32,987","6,112","2,486","1,391","880","573","492","375","315","243"]},"goal":"94","prices":{"words_per_hour":"9,000","recording":"16,000","transcription":"60,000","currency":"ISK"}}`

test "entries that an earlier version saved or linked still open" {
  link: Href = "/?entries={earlier_entries}"
  (linked, saved) = (open_tab("{link}", browser: "colleague"), open_tab("/"))
  saved.store(:local, "how-much-more-text", earlier_entries)
  saved.reload()
  for tab in [linked, saved] {
    expect tab.texts(css(".figures dd"))[2..] == ["23 hours", "1,748,000 ISK"]
    expect tab.is_checked("By word") and tab.value("Money to spend") == ""
  }
}

const sent_by_recording =
  `{"counts":{"words":"9","forms":"8","rare":["7","1","0","0","0","0","0","0","0","0"],`
    + `"by_recording":{"recordings":"5","unshared_words":"9","rare":["8","0","0","0","0","0","0","0","0","0"]}},`
    + `"goal":"50","prices":{"words_per_hour":"100","recording":"1","transcription":"2","currency":"kr"},"way":"by_recording"}`

test "a link that lacks only some of the entries by recording isn't taken for an earlier one" {
  rare = `,"rare":["8","0","0","0","0","0","0","0","0","0"]`
  losses: List<Text> = [
    "nothing",
    `,"way":"by_recording"`,
    `,"by_recording":{"recordings":"5","unshared_words":"9"` + rare + `}`,
    `"recordings":"5",`,
    `,"unshared_words":"9"`,
    rare,
  ]

  lost = losses[each(0..6)]
  query: Href = "?entries={sent_by_recording.replace(lost, "")}"
  tab = open_tab("/{query}")
  expect tab.is_visible("That link is damaged, so its figures aren't shown.") == (lost != "nothing")
  expect tab.texts(css("#chance")) == if lost == "nothing" { ["100%"] } else { ["6.79%"] }
}

test "a reload or a link gives the same page by recording, and keeps the counts by word" {
  sender = open_example_by_recording()
  shown = sender.texts(css("main"))
  sender.click("Copy link")
  link = sender.copied() else panic("nothing was copied")
  sender.reload()
  for tab in [sender, open_tab("/?{link.cut('?').1 else ""}", browser: "colleague")] {
    expect tab.is_checked("By recording") and tab.texts(css("main")) == shown
    tab.click("By word")
    expect tab.value("Once") == "44,689" and tab.texts(css("#coverage strong")) == ["90.8%"]
  }
}

test "a reload or a link gives the same card for the money" {
  sender = open_tab("/")
  sender.type("Money to spend", "3.000.000")
  shown = sender.texts(css(".grant"))
  sender.click("Copy link")
  expect sender.is_visible("Copied a link to these counts, goal, prices and money to spend.")
  link = sender.copied() else panic("nothing was copied")
  sender.reload()
  for tab in [sender, open_tab("/?{link.cut('?').1 else ""}", browser: "colleague")] {
    expect tab.value("Money to spend") == "3.000.000" and tab.texts(css(".grant")) == shown
    expect grant_figures(tab)[0] == "39 hours"
  }
}

// The page copied this before there was money to spend.
const entries_without_amount = `{"counts":{"words":"486,000","forms":"75,371","rare":["44,689","13,229","5,669","2,924","1,811","1,190","835","624","472","392"],"by_recording":{"recordings":"54","unshared_words":"67,442","rare":["53,870","9,747","3,730","1,829","1,170","808","593","445","336","300"]}},"goal":"90","prices":{"words_per_hour":"9,000","recording":"16,000","transcription":"60,000","currency":"ISK"},"way":"by_recording"}`

test "entries from before there was money to spend open with their own figures, and with it blank" {
  link: Href = "/?entries={entries_without_amount}"
  (linked, saved) = (open_tab("{link}", browser: "colleague"), open_tab("/"))
  saved.store(:local, "how-much-more-text", entries_without_amount)
  saved.reload()
  for tab in [linked, saved] {
    expect tab.texts(css(".goal dd"))[2..] == ["82 hours", "6,232,000 ISK"]
    expect tab.is_checked("By recording") and tab.value("Money to spend") == ""
  }
}

test "an earlier link asks before it blanks someone's amount" {
  link: Href = "/?entries={each(earlier_entries, entries_without_amount)}"
  tab = open_tab("/")
  tab.type("Money to spend", "3,000,000")
  for (answer, amount) in [("Keep mine", "3,000,000"), ("Open them", "")] {
    tab.visit("{link}")
    expect tab.has_text(css("dialog"), "replace the counts, goal, prices and money to spend")
    tab.click(answer)
    expect tab.value("Money to spend") == amount
  }
}

test "a link with an amount is refused if that's damaged, or if another entry is missing" {
  whole = entries_without_amount.replace(`"by_recording"}`, `"by_recording","amount":"76,000"}`)
  entries = each(
    whole,
    whole.replace("amount", "amo unt"),
    whole.replace(`,"way":"by_recording"`, ""),
    whole.replace(`"goal":"90",`, ""),
    earlier_entries.replace(`}}`, `},"amount":"76,000"}`),
  )

  link: Href = "/?entries={entries}"
  tab = open_tab("{link}")
  expect tab.is_visible("That link is damaged, so its figures aren't shown.") == (entries != whole)
  expect tab.value("Money to spend") == if entries == whole { "76,000" } else { "" }
}
