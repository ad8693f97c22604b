import test_tabs { BrowserTab, css, open_tab }
import ../steps {
  assumption_about_order, assumption_about_recordings, download, enter_counts, grant_figures,
  load_example,
}

with test_tabs

fn open_with_amount(typed: Str) -> BrowserTab {
  tab = open_tab("/")
  tab.type("Money to spend", typed)
  tab
}

fn verdict(tab: BrowserTab) -> Text { tab.texts(css(".grant .badge")).join(" ") }

// What the card says in place of an answer.
fn refusal(tab: BrowserTab) -> Text {
  expect tab.count(css(".grant .figures, .grant .badge, #grant-assumption")) == 0
  tab.texts(css(".grant p")).join(" ")
}

const invitation = "If the money is settled, enter it to see how far it would go."

test "the card is under the goal's, and has no figures and no mark while it's blank" {
  tab = open_tab("/")
  expect tab.texts(css(".goal + .grant h2")) == ["What would it buy?"]
  expect tab.value("Money to spend") == "" and refusal(tab) == invitation
  for typed in ["3,000,000", " "] { tab.type("Money to spend", typed) }
  expect tab.attribute("Money to spend", "aria-invalid") == "false" and refusal(tab) == invitation
}

// The new forms in this file come from the model's formulas, worked outside this program.
test "an amount is turned into hours, money left over, words, forms and coverage" {
  tab = open_with_amount(each("3,000,000", "3.000.000", "3 000 000", "3000000"))
  expect tab.texts(css(".grant dt"))
    == ["Recording", "Left over", "More words", "New forms", "Coverage"]
  expect grant_figures(tab) == ["39 hours", "36,000 ISK", "351,000", "21,453", "94.41%"]
  expect tab.texts(css(".grant p")) == [
    "Firm estimate The collection would be 1.73 times its size, which today's counts can speak for.",
    assumption_about_order,
  ]
  expect tab.texts(css(".goal dd"))[2] == "72 hours"
}

test "the last króna of an hour decides the figures and the reliability" {
  tab = open_tab("/")
  for (typed, shown, reliability) in [
    ("76,000", "1 hour | 0 ISK | 9,000 | 609 | 93.25%", "Firm"),
    ("4,179,999", "54 hours | 75,999 ISK | 486,000 | 28,780 | 94.71%", "Firm"),
    ("4,180,000", "55 hours | 0 ISK | 495,000 | 29,254 | 94.73%", "Rough"),
    ("5,471,999", "71 hours | 75,999 ISK | 639,000 | 36,647 | 94.99%", "Rough"),
    ("5,472,000", "72 hours | 0 ISK | 648,000 | 37,098 | 95%", "Rough"),
    ("12,387,999", "162 hours | 75,999 ISK | 1,458,000 | 73,475 | 95.9%", "Rough"),
  ] {
    tab.type("Money to spend", typed)
    expect grant_figures(tab).join(" | ") == shown and verdict(tab) == "{reliability} estimate"
    expect tab.texts(css("#grant-assumption")) == [assumption_about_order]
  }
}

test "the answer follows the way of counting, and is rough while the counts are in doubt" {
  tab = open_with_amount("3,000,000")
  load_example(tab, "Interviews by recording")
  expect grant_figures(tab) == ["39 hours", "36,000 ISK", "351,000", "35,135", "88.53%"]
  expect verdict(tab) == "Firm estimate"
  expect tab.texts(css("#grant-assumption")) == [assumption_about_recordings]
  tab.type("Recordings", "11")
  expect verdict(tab) == "Rough estimate" and tab.has_text(css(".grant"), "the counts are in doubt")
  tab.click("By word")
  expect grant_figures(tab)[3..] == ["27,338", "93.29%"] and verdict(tab) == "Firm estimate"
  expect tab.texts(css("#grant-assumption")) == [assumption_about_order]
}

test "the answer follows the pace, the prices and the currency" {
  tab = open_with_amount("3,000,000")
  tab.type("Words spoken", "6,000")
  tab.type("Cost to transcribe", "44,000")
  expect grant_figures(tab) == ["50 hours", "0 ISK", "300,000", "18,574", "94.29%"]
  tab.type("Cost to record", "0")
  tab.type("Currency", "€")
  expect grant_figures(tab)[..3] == ["68 hours", "8,000 €", "408,000"]
  tab.type("Cost to transcribe", "0")
  expect refusal(tab) == "Correct the prices under “One recorded hour”, which can't both be 0."
}

test "a pace or a price that can't be read is to be corrected, whatever the amount" {
  tab = open_with_amount(each("3,000,000", "0"))
  tab.type(each("Words spoken", "Cost to record", "Cost to transcribe"), "")
  expect refusal(tab)
    == "Correct the pace or the prices under “One recorded hour” to see what this would buy."
}

test "too little for an hour is said to be, with what an hour costs" {
  tab = open_with_amount(each("75,999", "0"))
  expect refusal(tab) == "This doesn't pay for an hour, which costs 76,000 ISK."
  expect tab.attribute("Money to spend", "aria-invalid") == "false"
}

test "anything but a whole amount up to a trillion marks the field, and leaves no old answer" {
  tab = open_with_amount("3,000,000")
  for typed in ["3.5", "-1", "mikið", "1,000,000,000,001", "99999999999999999999999"] {
    tab.type("Money to spend", typed)
    expect tab.value("Money to spend") == typed and refusal(tab) == invitation
    expect tab.attribute("Money to spend", "aria-invalid") == "true"
    expect tab.texts(css("#amount-problem")) == ["Enter a whole amount, from 0 to a trillion."]
  }
}

test "no amount changes another card or the download" {
  tab = open_tab("/")
  others = css(".inputs, .results > :not(.grant)")
  (shown, downloaded) = (tab.texts(others), download(tab))
  for typed in ["3,000,000", "0", "1,000,000,000,000", "3.5", "-1", "mikið"] {
    tab.type("Money to spend", typed)
    expect tab.texts(others) == shown and download(tab) == downloaded
  }
}

test "past four times today's size, the forms and the coverage are only given for four times" {
  tab = open_with_amount("12,388,000")
  expect grant_figures(tab) == ["163 hours", "0 ISK", "1,467,000"]
  expect tab.texts(css(".grant p")) == [
    "Too distant to estimate reliably",
    "That would take the collection past 4 times its size. At 4 times, it's expected to gain 73,475 new forms "
      + "and cover 95.9%. Today's counts say too little about what lies beyond, so count again partway.",
  ]
}

test "a goal's cost shows that goal's coverage, even if its last hour passes four times the size" {
  tab = open_tab("/")
  tab.type("Words spoken", "10,000")
  tab.type("Coverage goal (%)", "95.9")
  expect tab.texts(css(".goal dd"))[2..] == ["146 hours", "11,096,000 ISK"]
  tab.type("Money to spend", "11,096,000")
  expect grant_figures(tab) == ["146 hours", "0 ISK", "1,460,000"]
  expect tab.has_text(css(".grant"), "and cover 95.9%.")
}

test "the largest figures are exact, and fit a phone" {
  tab = open_with_amount("999,999,999,999")
  tab.resize(360, 740)
  enter_counts(tab, 1_000_000_000_000, 90_000_000_000, [
    64_000_000_000, 16_000_000_000, 4_000_000_000,
  ])
  expect grant_figures(tab).size == 5 and not tab.overflows_horizontally(css("html"))
  for (field, typed) in [
    ("Words spoken", "99,999"), ("Cost to record", "1"), ("Cost to transcribe", "0"),
  ] {
    tab.type(field, typed)
  }

  expect grant_figures(tab) == ["999,999,999,999 hours", "0 ISK", "99,998,999,999,900,001"]
  expect not tab.overflows_horizontally(css(".grant"))
    and not tab.overflows_horizontally(css("html"))
}
