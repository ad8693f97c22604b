// What the person has entered, and what follows from it.
import json { Json }
import storage
import widgets/dialog
import widgets/toasts
import ./rules/examples { Example }
import ./rules/forecast { Forecast }
import ./rules/grant { Amount }
import ./rules/numbers
import ./rules/plan { Goal }
import ./rules/sample { Way }
import ./rules/typed_counts { TypedCounts }
import ./rules/typed_rates { TypedRates }

// Entries are saved as they were typed, so that a half-filled form survives a reload.
pub data Entries {
  counts: TypedCounts = typed_counts.written(examples.archive),
  goal: Text = Example.archive.goal,
  rates: TypedRates = TypedRates {},
  way: Way = :by_word,
  amount: Text = "",
}

// Saved entries and links have always called the rates "prices".
pub Entries is Json { rates as "prices" }

live saved = storage.slot("how-much-more-text", Entries {})

pub live entries = @saved.value
pub live counts = @entries.counts
pub live way = @entries.way
pub live typed_goal = @entries.goal
pub live typed_rates = @entries.rates
pub live typed_amount = @entries.amount

pub live reading = @counts.reading(@way)
pub live forecast: Forecast? = if @reading is :accepted(sample) { Forecast(sample) } else { none }
pub live goal = read_goal(@typed_goal)
pub live rates = @typed_rates.rates()
pub live amount = read_amount(@typed_amount)

fn read_goal(typed: Str) -> Goal? { Goal.of(try numbers.read_percent(typed)) }

fn read_amount(typed: Str) -> Amount? { Amount.of(try numbers.read_whole(typed)) }

pub fn money(amount: Int) -> Text { @typed_rates.money(amount) }

pub fn set_words(typed: Text) { @saved.change(it => it.counts.words = typed) }

pub fn set_forms(typed: Text) { @saved.change(it => it.counts.forms = typed) }

pub fn set_way(chosen: Way) { @saved.change(it => it.way = chosen) }

pub fn set_rare(shown: Way, index: Int, typed: Text) {
  @saved.change(it => match shown {
    :by_word => it.counts.rare[index] = typed
    :by_recording => it.counts.by_recording.rare[index] = typed
  })
}

pub fn set_recordings(typed: Text) {
  @saved.change(it => it.counts.by_recording.recordings = typed)
}

pub fn set_unshared_words(typed: Text) {
  @saved.change(it => it.counts.by_recording.unshared_words = typed)
}

pub fn set_goal(typed: Text) { @saved.change(it => it.goal = typed) }

pub fn choose_goal(coverage: Int) { set_goal(numbers.percent_digits(coverage)) }

pub fn set_rates(typed: TypedRates) { @saved.change(it => it.rates = typed) }

pub fn set_amount(typed: Text) { @saved.change(it => it.amount = typed) }

pub fn set_entries(next: Entries) { @saved.set(next) }

// Replaces all the counts at once, and offers to bring the old ones back.
pub action replace_counts(next: TypedCounts, next_way: Way, next_goal: Text, notice: Text) {
  overlap if running

  before = @saved.value
  if before.counts == next and before.way == next_way and before.goal == next_goal { return }
  @saved.set(Entries { ..before, counts: next, way: next_way, goal: next_goal })
  if not await toasts.show_with_button(notice, "Undo") { return }

  // Work may have gone on meanwhile, in this tab or another.
  if @counts != next and not await confirm_undo() { return }
  goal_to_keep = if @typed_goal == next_goal { before.goal } else { @typed_goal }
  way_to_keep = if @way == next_way { before.way } else { @way }
  @saved.set(Entries { ..@entries, counts: before.counts, goal: goal_to_keep, way: way_to_keep })
}

fn confirm_undo() -> Bool {
  await dialog.confirm(
    "Bring back the earlier counts?",
    detail: "The counts have been changed since then, and those changes would be lost.",
    accept: "Undo anyway",
    decline: "Keep mine",
    is_destructive: true,
  )
}
