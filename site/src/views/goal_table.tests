import test_tabs { BrowserTab, css, open_tab }
import ../steps {
  assumption_about_order, assumption_about_recordings, download, load_example,
  open_example_by_recording,
}

with test_tabs

// The table.

fn cells(tab: BrowserTab, position: Int) -> List<Text> {
  tab.texts(css("tbody tr > :nth-child({position})"))
}

test "round goals are priced, up to the first that's too distant" {
  tab = open_tab("/")
  expect cells(tab, 1) == ["93.5%", "94%", "94.5%", "95%", "95.5%", "96%"]
  expect cells(tab, 2)[2..]
    == ["Firm estimate", "Rough estimate", "Rough estimate", "Too distant to estimate reliably"]
  expect cells(tab, 3) == ["62,574", "199,232", "384,999", "644,726", "1,020,348", "–"]
  expect cells(tab, 4) == ["4,155", "12,679", "23,336", "36,934", "54,716", "–"]
  expect cells(tab, 5) == ["7", "23", "43", "72", "114", "–"]
  expect cells(tab, 6)[3..] == ["5,472,000 ISK", "8,664,000 ISK", "–"]
}

test "the chosen goal has a row, and a row's button chooses its goal" {
  tab = open_tab("/")
  tab.type("Coverage goal (%)", "94.25")
  expect cells(tab, 1)[1..4] == ["94%", "94.25%", "94.5%"]
  tab.click("Aim for 95.5%")
  expect tab.value("Coverage goal (%)") == "95.5"
  expect tab.texts(css("tbody [aria-pressed=true]")) == ["95.5%"]
}

test "each row has the verdict and figures that the card gives its goal" {
  tab = open_tab("/")
  load_example(
    tab,
    each("Interview archive", "Interviews by recording", "Pilot study", "Shakespeare"),
  )
  goals = cells(tab, 1)
  expect goals.size >= 4
  for i, goal in goals {
    tab.click("Aim for {goal}")
    expect tab.texts(css("#verdict .badge")) == [cells(tab, 2)[i]]
    figures = [3, 4, 5, 6].map(position => cells(tab, position)[i])
    if i < goals.size - 1 {
      expect tab.texts(css(".figures dd"))
          .map(text => text.replace(" hours", "").replace(" hour", ""))
        == figures
    } else {
      expect tab.count(css(".figures")) == 0 and figures == ["–", "–", "–", "–"]
    }
  }
}

test "no column is cut off on a tablet or a small laptop" {
  tab = open_tab("/")
  for width in [700, 1000, 1100] {
    tab.resize(width, 800)
    (card, cost) =
      (tab.bounding_box(css(".comparison")), tab.bounding_box(css("td", text: "8,664,000 ISK")))
    expect cost.x + cost.width <= card.x + card.width
  }
}

// The download.

test "the download has the table's figures" {
  tab = open_tab("/")
  tab.type("Coverage goal (%)", "90")
  tab.click("Download CSV")
  text = tab.downloads()[0].text()
  lines = text.lines()
  expect lines[0].ends_with("Coverage goal (%),Reliability,More words,New forms,Hours,Cost (ISK)")
  expect lines[1] == "90,Already met,0,0,0,0"
  expect lines[2] == "93.5,Firm estimate,62574,4155,7,532000"
  expect lines[7] == "96,Too distant to estimate reliably,,,,"
}

test "after the goals and an empty row, the download has the assumption and the entries" {
  rows = download(open_tab("/")).map(row => row.join(": "))
  expect rows[4] == "95: Rough estimate: 644726: 36934: 72: 5472000"
  expect rows[7..] == [
    "",
    "Way of counting: By word",
    "Warning: {assumption_about_order}",
    "Words in all: 486000",
    "Distinct forms: 48763",
    "Forms seen once: 32987",
    "Forms seen twice: 6112",
    "Forms seen 3 times: 2486",
    "Forms seen 4 times: 1391",
    "Forms seen 5 times: 880",
    "Forms seen 6 times: 573",
    "Forms seen 7 times: 492",
    "Forms seen 8 times: 375",
    "Forms seen 9 times: 315",
    "Forms seen 10 times: 243",
    "Words spoken in an hour: 9000",
    "Cost to record an hour (ISK): 16000",
    "Cost to transcribe an hour (ISK): 60000",
  ]
}

test "a download has the page's assumption and doubt, and all that a colleague needs to make it again" {
  set_time_limit(120s)
  (field, typed) = each(
    ("Words in all", "1.000.000.000.000"),
    ("Once", "0"),
    ("Twice", "49"),
    ("Once", "3298"),
    ("4 times", "139"),
    ("Words spoken", "7 500"),
    ("Words spoken", ""),
    ("Cost to record", "=1+1"),
    ("Cost to transcribe", "0"),
  )

  tab = open_tab("/")
  tab.type(field, typed)
  rows = download(tab)
  gap = rows.find_where(row => row.join("").is_empty()) else panic("there's no empty row")
  (caveats, entries) = (rows[gap + 2..rows.size - 15], rows[rows.size - 15..])
  expect caveats.map(row => row[1])
    == tab.texts(css("#assumption")) + tab.texts(css(".results .alert"))

  // One entry that can't be read doesn't take the others with it.
  expect entries.count(row => row[1].is_empty()) == tab.count(css("[aria-invalid=true]"))

  var ids: List<Text> = ["words", "forms"]
  for i in 0..10 { ids.push("rare-{i}") }
  ids += ["pace", "recording", "transcription"]
  colleague = open_tab("/", browser: "colleague")
  for i, id in ids { colleague.type(css("#{id}"), entries[i][1]) }
  expect download(colleague) == rows
}

test "a download by recording says so, and has that way's assumption, doubt and counts" {
  tab = open_example_by_recording()
  rows = download(tab).map(row => row.join(": "))
  expect rows[2] == "88: Firm estimate: 250416: 25715: 28: 2128000"
  expect rows[7..] == [
    "",
    "Way of counting: By recording",
    "Warning: {assumption_about_recordings}",
    "Words in all: 486000",
    "Distinct forms: 75371",
    "Recordings: 54",
    "Unshared words: 67442",
    "Forms found in 1 recording: 53870",
    "Forms found in 2 recordings: 9747",
    "Forms found in 3 recordings: 3730",
    "Forms found in 4 recordings: 1829",
    "Forms found in 5 recordings: 1170",
    "Forms found in 6 recordings: 808",
    "Forms found in 7 recordings: 593",
    "Forms found in 8 recordings: 445",
    "Forms found in 9 recordings: 336",
    "Forms found in 10 recordings: 300",
    "Words spoken in an hour: 9000",
    "Cost to record an hour (ISK): 16000",
    "Cost to transcribe an hour (ISK): 60000",
  ]

  for (field, typed, doubt) in [
    ("2 recordings", "49", "so few forms found in two recordings"),
    ("Recordings", "11", "fewer than 12 recordings"),
  ] {
    tab.type(field, typed)
    shown = tab.texts(css(".results .alert"))[0]
    expect shown.contains(doubt) and download(tab).has(["Doubt", shown])
  }
}
