import test_tabs { BrowserTab, css, open_tab, wait }
import ../steps { enter_counts, load_example, open_example_by_recording, shown_counts }

with test_tabs

fn replace_counts_by(tab: BrowserTab, button: Str) {
  tab.click(button)
  if button == "Examples" { tab.click("Shakespeare") }
  if button == "Count a text" {
    tab.type("Paste transcripts", "já já nei")
    tab.click("Use these counts")
  }
}

// The examples.

test "an example brings its counts and a goal, and is named until it's changed" {
  tab = open_tab("/")
  expect tab.has_text(css("#example-note"), "simulated")
  load_example(tab, "Shakespeare")
  expect tab.has_text(css("#example-note"), "the counts weren't checked against the paper")
  expect tab.texts(css("#chance")) == ["1.63%"] and tab.value("Slide the goal") == "9900"
  expect tab.texts(css(".figures dd")) == ["1,089,597", "13,584", "122 hours", "9,272,000 ISK"]
  tab.type("Once", "14000")
  expect tab.count(css("#example-note")) == 0
}

test "the pilot study is announced, and has its own chance, budget and table" {
  tab = open_tab("/")
  load_example(tab, "Pilot study")
  expect tab.is_visible("Loaded “Pilot study”.")
  expect tab.texts(css("#chance, #coverage strong")) == ["19.0%", "80.97%"]
  expect tab.value("Coverage goal (%)") == "84"
  expect tab.texts(css("#verdict .badge, .goal dd"))
    == ["Firm estimate", "16,854", "2,916", "2 hours", "152,000 ISK"]
  rough = tab.texts(css("tr:has([aria-label='Aim for 86%']) > *"))
  expect rough[1] == "Rough estimate" and rough[4] == "5"
  expect tab.texts(css("tr:has([aria-label='Aim for 87%']) .badge"))
    == ["Too distant to estimate reliably"]
}

test "an old example chooses “By word” and blanks the other way, and Undo brings that back" {
  tab = open_example_by_recording()
  tab.reload()
  before = tab.screen()
  load_example(tab, "Interview archive")
  expect tab.is_checked("By word") and tab.texts(css(".figures dd"))[2] == "72 hours"
  tab.click("Undo")
  expect tab.screen() == before

  load_example(tab, each("Interview archive", "Pilot study", "Shakespeare"))
  tab.click("By recording")
  expect tab.is_visible("12 counts to go")
}

// Clear and Undo.

test "an example that changes nothing has no notice, and Clear offers Undo for ten seconds" {
  tab = open_tab("/")
  load_example(tab, "Interview archive")
  expect not tab.screen().contains("Loaded") and not tab.is_visible("Undo")
  tab.click("Clear")
  expect tab.is_visible("Cleared the counts.")
  wait(9s)
  expect tab.is_visible("Undo")
  wait(2s)
  expect not tab.is_visible("Undo") and tab.is_visible("12 counts to go")
}

test "clearing twice can be undone, and that leaves the prices alone" {
  tab = open_tab("/")
  tab.type("Once", "33000")
  tab.click("Clear")
  tab.click("Clear")
  expect tab.is_visible("12 counts to go")
  tab.type("Currency", "EUR")
  tab.click("Undo")
  expect tab.value("Once") == "33000" and tab.value("Currency") == "EUR"
}

test "Clear blanks both ways, and Undo fills both but keeps a way that was chosen afterward" {
  tab = open_example_by_recording()
  tab.reload()
  tab.click("Clear")
  expect tab.is_visible("14 counts to go")
  tab.click("By word")
  expect tab.is_visible("12 counts to go")
  tab.click("Undo")
  expect tab.value("Once") == "44,689"
  tab.click("By recording")
  expect shown_counts(tab).starts_with("486,000 75,371 54 67,442 53,870")
}

test "with no change in between, Undo brings back the counts and the goal at once" {
  tab = open_tab("/")
  tab.type("Once", "33000")
  tab.type("Coverage goal (%)", "94")
  replace_counts_by(tab, each("Clear", "Examples", "Count a text"))
  tab.click("Undo")
  expect tab.value("Once") == "33000" and tab.value("Coverage goal (%)") == "94"
}

test "Undo asks before it erases counts that were typed afterward" {
  tab = open_tab("/")
  tab.click("Clear")
  tab.type("Words in all", "777")
  tab.click("Undo")
  expect tab.value("Words in all") == "777"
  tab.click("Undo anyway")
  expect tab.value("Words in all") == "486,000"
}

test "Undo asks before it erases a count by recording that was typed afterward" {
  field = each("Recordings", "Unshared words", "10 recordings")
  tab = open_example_by_recording()
  tab.type(field, "77")
  tab.click("Undo")
  tab.click("Keep mine")
  expect tab.value(field) == "77"
}

test "Undo takes nothing unasked that was entered later, in any field or tab" {
  set_time_limit(120s)
  tabs = [open_tab("/"), open_tab("/")]
  button = each("Clear", "Examples", "Count a text")
  field = each("Words in all", "Distinct forms", "10 times", "Coverage goal (%)", "Cost to record")

  // The goal has no field while the counts are blank.
  if button == "Clear" and field == "Coverage goal (%)" { return }
  replace_counts_by(tabs[0], button)
  tabs[each(0, 1)].type(field, "77")
  tabs[0].click("Undo")
  if tabs[0].is_visible("Keep mine") { tabs[0].click("Keep mine") }
  for tab in tabs { expect tab.value(field) == "77" }
}

// The money to spend.

test "Clear, an example, the counter and Undo leave the money to spend alone" {
  tab = open_tab("/")
  tab.type("Money to spend", "3,000,000")
  shown = tab.texts(css(".grant"))
  button = each("Clear", "Examples", "Count a text")
  replace_counts_by(tab, button)

  // The amount has no field while the counts are blank.
  if button != "Clear" { expect tab.value("Money to spend") == "3,000,000" }
  tab.click("Undo")
  expect tab.value("Money to spend") == "3,000,000" and tab.texts(css(".grant")) == shown
}

test "the money to spend is still there when new counts are entered after Clear" {
  tab = open_tab("/")
  tab.type("Money to spend", "3,000,000")
  tab.click("Clear")
  enter_counts(tab, 1000, 300, [200, 50, 20])
  expect tab.value("Money to spend") == "3,000,000"
}

test "Undo keeps an amount that was entered afterward, in either tab" {
  tabs = [open_tab("/"), open_tab("/")]
  tabs[0].type("Money to spend", "3,000,000")
  replace_counts_by(tabs[0], "Examples")
  tabs[each(0, 1)].type("Money to spend", "76,000")
  tabs[0].click("Undo")
  for tab in tabs {
    expect tab.value("Once") == "32,987" and tab.value("Money to spend") == "76,000"
  }
}
