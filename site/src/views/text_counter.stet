// A dialog that works the counts out from transcripts.
import browser
import uploads
import widgets/dialog
import ../rules/sample { Counts }
import ../rules/tally { Tally }

const copy_note = "left out, since the same text is already counted"

pub view TextCounter(on.counted: Counts, on.close) {
  var pasted = ""
  var from_files = Tally()
  var file_notes = List<Text>()
  live total = total_with(@from_files, @pasted)
  live counts = @total.counts

  action add_file(file: File) {
    queue if running

    note = match await Files.read_text(file) {
      none => "left out, since it isn't UTF-8 text"
      some(text) => if @from_files.add_text(text) { "counted" } else { copy_note }
    }

    @file_notes.push("{Files.name(file)}: {note}")
  }

  // Escape is easily pressed by accident, and the text isn't saved anywhere.
  action escape() {
    skip if running

    if @counts.words > 0 or add_file.running {
      if not await dialog.confirm(
        "Discard this text?",
        accept: "Discard",
        decline: "Keep it",
        is_destructive: true,
      ) {
        return
      }
    }

    await on.close()
  }

  <dialog.AlertDialog aria-labelledby="counter-title" on.close={escape()}>
    <uploads.DropZone class="stack counter" on.files={for file in value { add_file(file) }}>
      <h2 id="counter-title">"Count a text"</h2>
      <label>
        "Paste transcripts"
        <textarea autofocus value={edit @pasted}></textarea>
      </label>
      <small class="muted">
        "Case and punctuation are ignored. Remove speaker names and time stamps first, or they'll "
        "count as words. The text isn't saved or sent anywhere."
      </small>
      <div class="row">
        <uploads.FileButton
          accept=".txt,text/plain"
          on.files={for file in value { add_file(file) }}
        >
          "Add text files"
        </uploads.FileButton>
        <small class="muted">"or drop them here"</small>
      </div>
      if not @file_notes.is_empty() {
        <ul>
          if not @total.has_pasted { <li>"Pasted text: {copy_note}"</li> }
          for i, note in @file_notes key i { <li>{note}</li> }
        </ul>
      }
      <footer class="row">
        <strong id="tally" role="status">
          "{@counts.words.with_noun("word")}, {@counts.forms.with_noun("form")}"
        </strong>
        <button class="end" on.click={on.close()}>"Cancel"</button>
        <button
          class="primary"
          disabled={@counts.words == 0 or add_file.running}
          on.click={on.counted(@counts)}
        >
          "Use these counts"
        </button>
      </footer>
    </uploads.DropZone>
  </dialog.AlertDialog>
}

data Total { counts: Counts, has_pasted: Bool }

fn total_with(take from_files: Tally, pasted: Str) -> Total {
  has_pasted = from_files.add_text(pasted)
  Total { counts: from_files.counts(), has_pasted }
}
