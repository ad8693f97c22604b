// What the counter shows of labels and of versions.
import test_tabs { css, wait }
import ../rules/counter/simulated_speech { draft_of, interview, transcript }
import ./text_counter_steps { counter_with, elan, reports, skip_box, tally }

with test_tabs

// Each line has one word of its own, after a label. The labels take turns.
fn labeled(labels: [Str], lines: Int) -> Text {
  List.filled_by(lines, i => "{labels[i % labels.size]} orð{i + 1}").join("\n")
}

fn label_warning(named: Str) -> Text {
  "Half or more of its lines begin with {named}. If those words weren't spoken, remove them or "
    + "put them in square brackets."
}

test "labels that aren't skipped are counted, but the report names them, and the totals the text" {
  (labels, counted, report) = each<(List<Str>, Text, Text)>(
    (["Speaker 1:"], "60 words, 22 forms", "counted. {label_warning("“speaker”")}"),
    (
      ["tal\tAnna\t00:01\t00:02\t"],
      "60 words, 22 forms",
      "counted, but 80 words were skipped. {label_warning("“tal”")}",
    ),
    (
      ["Jón Þór:", "Anna María:"],
      "60 words, 24 forms",
      "counted. {label_warning("“jón” or “anna”")}",
    ),
  )

  tab = counter_with([("a.txt", labeled(labels, 20))])
  expect reports(tab) == ["a.txt: {report}"] and tally(tab) == counted
  expect tab.texts(css("#totals .warned")) == ["1 text has a warning: a.txt"]
  tab.click("Use these counts")
  expect tab.value("Words in all") == "60"
}

test "a name that's skipped is only warned of while the box is unticked, even in pasted text" {
  tab = counter_with([])
  tab.paste("Paste transcripts", labeled(["ANNA:"], 20))
  for _ in 0..2 {
    expect tally(tab) == "20 words, 20 forms" and tab.count(css(".warned")) == 0
    tab.click(skip_box)
    expect reports(tab) == ["Pasted text: counted. {label_warning("“anna”")}"]
    expect tab.texts(css("#totals .warned")) == ["1 text has a warning: Pasted text"]
    tab.click(skip_box)
  }
}

test "a warning takes 20 lines, and two forms that begin at least half of them" {
  others = List.filled_by(11, i => "w{i}\n")
  tab = counter_with([
    ("19.txt", labeled(["Speaker 1:"], 19)),
    ("five.txt", "tal\n".repeat(5) + "þýðing\n".repeat(5) + others[..10].join("")),
    ("four.txt", "tal\n".repeat(5) + "þýðing\n".repeat(4) + others.join("")),
  ])

  expect reports(tab) == [
    "19.txt: counted",
    "five.txt: counted. {label_warning("“tal” or “þýðing”")}",
    "four.txt: counted",
  ]
}

test "the totals count the texts with a warning and name the first, as files are removed" {
  tab = counter_with([
    ("plain.txt", "já"),
    ("a.txt", labeled(["Speaker 1:"], 20)),
    ("b.txt", labeled(["Speaker 2:"], 20)),
    ("copy.txt", labeled(["Speaker 1:"], 20)),
  ])

  for (summary, removed) in [
    ("2 texts have a warning. The first is a.txt", "a.txt"),
    ("2 texts have a warning. The first is b.txt", "b.txt"),
    ("1 text has a warning: copy.txt", "copy.txt"),
  ] {
    expect tab.texts(css("#totals .warned")) == [summary]
    tab.click("Remove {removed}")
  }

  expect not tab.has_text(css(".counter"), "warning")
}

fn version_warning(earlier: Str) -> Text {
  "It looks like another version of {earlier}. Keep just one of the two."
}

test "among twenty interviews, the later of two versions names the earlier, until one is removed" {
  set_time_limit(120s)
  twenty = List.filled_by(20, i => ("{i}.txt", transcript(interview(i, 9_000))))
  draft: List<(Text, Text)> = [("draft.txt", transcript(draft_of(interview(7, 9_000))))]
  (files, earlier, later, removed) = each(
    (twenty + draft, "7.txt", "draft.txt", "7.txt"),
    (draft + twenty, "draft.txt", "7.txt", "7.txt"),
  )

  tab = counter_with(files)

  // Few stretches of 50 words are alike, so nearly all of the 189,000 words count.
  expect tally(tab) == "188,881 words, 48,126 forms"
  expect tab.texts(css(".warned")) == [version_warning(earlier), "1 text has a warning: {later}"]
  expect reports(tab)
    .any(line => line.starts_with("{later}: counted") and line.ends_with(version_warning(earlier)))
  expect not tab.is_disabled("Use these counts")
  tab.click("Remove {removed}")
  wait(1s)
  expect tab.count(css(".warned")) == 0 and tab.has_text(css("#totals"), "20 recordings")
}

test "a pasted draft names its file, even once an earlier one is gone, but a copy has no warning" {
  set_time_limit(120s)
  said = interview(0, 2_000)
  tab = counter_with([
    ("a.eaf", elan),
    ("b.txt", "já"),
    ("final.txt", transcript(said)),
    ("copy.txt", transcript(said)),
  ])

  expect tab.count(css(".warned")) == 0
  tab.paste("Paste transcripts", transcript(draft_of(said)))
  for (earlier, removed) in [
    ("final.txt", "b.txt"), ("final.txt", "final.txt"), ("copy.txt", "copy.txt"),
  ] {
    expect tab.texts(css(".warned"))
      == [version_warning(earlier), "1 text has a warning: Pasted text"]
    tab.click("Remove {removed}")
  }

  expect tab.count(css(".warned")) == 0
  expect tab.has_text(css(".counter"), "Each interview belongs in exactly one file")
}
