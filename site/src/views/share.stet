// A link carries all the entries, so that a colleague sees the same budget.
import browser
import icons { Icon }
import json { Json }
import router
import widgets/dialog
import widgets/toasts
import ../rules/sample { Way, rare_limit }
import ../rules/typed_counts { TypedCounts }
import ../rules/typed_rates { TypedRates }
import ../worksheet { Entries }

pub view ShareButton() {
  <button on.click={copy_link()}><Icon name={icons.link}/>"Copy link"</button>
}

action copy_link() {
  skip if running

  query: Href = "?entries={json.encode(worksheet.entries)}"
  if await Clipboard.write("{window.origin}/{query}") {
    toasts.show("Copied a link to these {entry_names()}.", kind: :success)
  } else {
    toasts.show("This browser wouldn't copy the link.", kind: :error)
  }
}

// The amount is named whenever there's one, so that nobody shares it or loses it unawares.
fn entry_names() -> Text {
  if worksheet.typed_amount.is_blank() { return "counts, goal and prices" }
  "counts, goal, prices and money to spend"
}

task open_link {
  text = router.query("entries") else return

  if json.try_decode<Entries>(text) is some(linked) and is_whole(text) {
    await offer(linked)
  } else {
    toasts.show("That link is damaged, so its figures aren't shown.", kind: :error, duration: 0s)
  }

  // Otherwise a reload would bring the link's figures back over later changes.
  router.replace("/")
}

// Three kinds of link open. Each older kind is all that a link held at the time, and the entries
// that came later get their defaults. Any other link is damaged, since a default for a lost entry
// would pass for the sender's figure.
fn is_whole(text: Str) -> Bool {
  is_exactly<Entries>(text)
    or is_exactly<LinkBeforeAmount>(text)
    or is_exactly<LinkBeforeWays>(text)
}

// From before there was money to spend.
data LinkBeforeAmount is Json { counts: TypedCounts, goal: Text, prices: TypedRates, way: Way }

// From before there was a way of counting to choose.
data LinkBeforeWays is Json { counts: CountsBeforeWays, goal: Text, prices: TypedRates }
data CountsBeforeWays is Json { words: Text, forms: Text, rare: [Text; rare_limit] }

// Decoding fills in what's missing and skips what's unknown, so only a whole link encodes back to
// the same text.
fn is_exactly<Link: Json>(text: Str) -> Bool {
  json.try_decode<Link>(text) is some(link) and json.encode(link) == text
}

fn offer(linked: Entries) {
  if worksheet.entries != Entries {} and worksheet.entries != linked {
    detail = "They'll replace the {entry_names()} that are saved in this browser."
    if not await dialog.confirm(
      "Open the linked figures?",
      detail: detail,
      accept: "Open them",
      decline: "Keep mine",
    ) {
      return
    }
  }

  worksheet.set_entries(linked)
}
