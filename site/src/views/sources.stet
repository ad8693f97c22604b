// The ways to fill in all the counts at once.
import icons { Icon }
import widgets/menus
import ../rules/examples { Example }
import ../rules/sample { BothWays }
import ../rules/typed_counts { TypedCounts, written_both_ways }
import ../worksheet
import ./text_counter { TextCounter }

pub view Sources() {
  var is_counting = false

  fn use_counted(counts: BothWays) {
    @is_counting = false
    fill_in(counts, worksheet.typed_goal, "Filled in the counts from your text.")
  }

  if @is_counting {
    <TextCounter on.counted={use_counted(value)} on.close={@is_counting = false}/>
  }
  <div class="row sources">
    <button class="small" on.click={@is_counting = true}>"Count a text"</button>
    <menus.Menu class="small">
      view label() { "Examples" <Icon name={icons.chevron_down}/> }
      for example in Example.all {
        <menus.MenuItem on.click={load(example)}>{example.title}</menus.MenuItem>
      }
    </menus.Menu>
    <button class="small ghost" on.click={clear()}>"Clear"</button>
  </div>
}

// This goes below the fields, so that they don't move when typing makes it vanish.
pub view ExampleNote() {
  live shown = Example.all.first_where(example => is_shown(example.counts()))

  if @shown is some(example) {
    <small id="example-note" class="muted">"Example: {example.note} Type your own over it."</small>
  }
}

fn is_shown(example: BothWays) -> Bool {
  entered = worksheet.counts.counts(worksheet.way) else return false
  entered == example.by_word or example.by_recording == entered
}

fn load(example: Example) {
  fill_in(example.counts(), example.goal, "Loaded “{example.title}”.")
}

fn fill_in(counts: BothWays, goal: Text, notice: Text) {
  worksheet.replace_counts(written_both_ways(counts), counts.best_way(), goal, notice)
}

fn clear() {
  worksheet.replace_counts(
    TypedCounts {},
    worksheet.way,
    worksheet.typed_goal,
    "Cleared the counts.",
  )
}
