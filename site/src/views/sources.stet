// The ways to fill in all the counts at once.
import icons { Icon }
import widgets/menus
import ../rules/examples { Example }
import ../rules/typed_counts { TypedCounts, written }
import ../worksheet

pub view Sources() {
  live shown = Example.all.first_where(example => worksheet.counts.counts() == example.counts())

  <div class="row sources">
    <menus.Menu class="small">
      view label() { "Examples" <Icon name={icons.chevron_down}/> }
      for example in Example.all {
        <menus.MenuItem on.click={load(example)}>{example.title}</menus.MenuItem>
      }
    </menus.Menu>
    <button class="small ghost" on.click={clear()}>"Clear"</button>
  </div>
  if @shown is some(example) {
    <small id="example-note" class="muted">"Example: {example.note} Type your own over it."</small>
  }
}

fn load(example: Example) {
  worksheet.replace_counts(written(example.counts()), example.goal, "Loaded “{example.title}”.")
}

fn clear() {
  worksheet.replace_counts(TypedCounts {}, worksheet.typed_goal, "Cleared the counts.")
}
