// A dialog that works the counts out from transcripts.
import browser
import uploads
import widgets/dialog
import ../rules/sample { BothWays, min_recordings }
import ../rules/tally { Outcome, Tally }

pub view TextCounter(on.counted: BothWays, on.close) {
  var pasted = ""
  var from_files = Tally()
  var file_notes = List<Text>()
  live total = total_with(@from_files, @pasted)
  live counts = @total.counts.by_word
  live has_pasted_note = @total.pasted != :counted(0)

  // The tally is copied after each wait, so all the files are read before any is counted.
  action add_files(files: List<File>) {
    queue if running

    var texts = List<Text?>()
    for file in files { texts.push(await Files.read_text(file)) }
    outcomes = @from_files.add_texts(texts)
    for i, file in files { @file_notes.push("{Files.name(file)}: {note(outcomes[i])}") }
  }

  // Escape is easily pressed by accident, and the text isn't saved anywhere.
  action escape() {
    skip if running

    if @counts.words > 0 or @total.pasted is :xml or add_files.running {
      if not await dialog.confirm(
        "Discard this text?",
        accept: "Discard",
        decline: "Keep it",
        is_destructive: true,
      ) {
        return
      }
    }

    await on.close()
  }

  <dialog.AlertDialog aria-labelledby="counter-title" on.close={escape()}>
    <uploads.DropZone class="stack counter" on.files={add_files(value)}>
      <h2 id="counter-title">"Count a text"</h2>
      <label>
        "Paste transcripts"
        <textarea autofocus value={edit @pasted}></textarea>
      </label>
      <small class="muted">
        "Each file is one recording, and so is the pasted text. "
        "Case and punctuation are ignored. Remove speaker names and time stamps first, or they'll "
        "count as words. The text isn't saved or sent anywhere."
      </small>
      <div class="row">
        <uploads.FileButton accept=".txt,text/plain" on.files={add_files(value)}>
          "Add text files"
        </uploads.FileButton>
        <small class="muted">"or drop them here"</small>
      </div>
      if @has_pasted_note or not @file_notes.is_empty() {
        <ul>
          if @has_pasted_note { <li>"Pasted text: {note(@total.pasted)}"</li> }
          for i, note in @file_notes key i { <li>{note}</li> }
        </ul>
      }
      <small id="next-way">
        match @total.counts.best_way() {
          :by_recording => "Using these counts fills in both ways, and chooses “By recording”."
          :by_word => "With under {min_recordings} recordings, using these counts chooses “By word”, and blanks the counts by recording."
        }
      </small>
      <footer class="row">
        <strong id="tally" role="status">
          if add_files.running {
            "Counting…"
          } else {
            "{@counts.words.with_noun("word")}, {@counts.forms.with_noun("form")}"
          }
        </strong>
        <button class="end" on.click={on.close()}>"Cancel"</button>
        <button
          class="primary"
          disabled={@counts.words == 0 or add_files.running}
          on.click={on.counted(@total.counts)}
        >
          "Use these counts"
        </button>
      </footer>
    </uploads.DropZone>
  </dialog.AlertDialog>
}

data Total { counts: BothWays, pasted: Outcome }

fn total_with(take from_files: Tally, pasted: Str) -> Total {
  outcome = from_files.add_text(pasted)
  Total { counts: from_files.both_ways(), pasted: outcome }
}

fn note(outcome: Outcome) -> Text {
  match outcome {
    :counted(0) => "counted"
    :counted(lost) => "counted, but {lost.with_commas()} words were left out as repeats"
    :whole_copy(words) =>
      "left out, since the same text is already counted ({words.with_noun("word")})"
    :xml => "left out, since it's XML. Export it as plain text."
    :not_utf8 => "left out, since it isn't UTF-8 text"
  }
}
