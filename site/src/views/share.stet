// A link carries all the entries, so that a colleague sees the same budget.
import browser
import icons { Icon }
import json { Json }
import router
import widgets/dialog
import widgets/toasts
import ../rules/sample { Way, rare_limit }
import ../rules/typed_counts { TypedCounts }
import ../rules/typed_rates { TypedRates }
import ../worksheet { Entries }

pub view ShareButton() {
  <button on.click={copy_link()}><Icon name={icons.link}/>"Copy link"</button>
}

action copy_link() {
  skip if running

  query: Href = "?entries={json.encode(worksheet.entries)}"
  if await Clipboard.write("{window.origin}/{query}") {
    toasts.show("Copied a link to these {entry_names()}.", kind: :success)
  } else {
    toasts.show("This browser wouldn't copy the link.", kind: :error)
  }
}

// The amount is named whenever there's one, so that nobody shares it or loses it unawares.
fn entry_names() -> Text {
  if worksheet.typed_amount.is_blank() { return "counts, goal and prices" }
  "counts, goal, prices and money to spend"
}

task open_link {
  text = router.query("entries") else return

  if json.try_decode<Entries>(text) is some(linked) and is_whole(text, linked) {
    await offer(linked)
  } else {
    toasts.show("That link is damaged, so its figures aren't shown.", kind: :error, duration: 0s)
  }

  // Otherwise a reload would bring the link's figures back over later changes.
  router.replace("/")
}

// This is all that a link held before there was money to spend.
data EntriesWithoutAmount is Json { counts: TypedCounts, goal: Text, prices: TypedRates, way: Way }

// This is all that a link held before there was a way to choose.
data EarlierCounts is Json { words: Text, forms: Text, rare: [Text; rare_limit] }
data EarlierEntries is Json { counts: EarlierCounts, goal: Text, prices: TypedRates }

// Decoding fills in a missing entry with its default, which would pass for the sender's figure.
fn is_whole(text: Str, linked: Entries) -> Bool {
  counts = EarlierCounts {
    words: linked.counts.words,
    forms: linked.counts.forms,
    rare: linked.counts.rare,
  }

  earlier = EarlierEntries { counts, goal: linked.goal, prices: linked.prices }
  without_amount = EntriesWithoutAmount {
    counts: linked.counts,
    goal: linked.goal,
    prices: linked.prices,
    way: linked.way,
  }

  text == json.encode(linked) or text == json.encode(without_amount) or text == json.encode(earlier)
}

fn offer(linked: Entries) {
  if worksheet.entries != Entries {} and worksheet.entries != linked {
    detail = "They'll replace the {entry_names()} that are saved in this browser."
    if not await dialog.confirm(
      "Open the linked figures?",
      detail: detail,
      accept: "Open them",
      decline: "Keep mine",
    ) {
      return
    }
  }

  worksheet.set_entries(linked)
}
