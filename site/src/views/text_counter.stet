// A dialog that works the counts out from transcripts.
import browser
import uploads
import widgets/dialog
import ../rules/counter/document { Contents, Document }
import ../rules/counter/outcome { Outcome, Warning }
import ../rules/counter/transcripts { Transcript, Transcripts }
import ../rules/sample { BothWays, min_recordings }

// With less text than this, counting is over before anyone could read that it had begun.
const slow_bytes = 500_000

pub view TextCounter(on.counted: BothWays, on.close) {
  var pasted = ""
  var skips_markup = true
  var added = Transcripts(true)
  live total = @added.total_with(@pasted)
  live counts = @total.counts.by_word
  live lists_pasted = not @total.pasted.outcome.is_uneventful()
  live is_counting = add_files.running or remove.running or set_skipping.running

  // The tally is copied after each wait, so all the files are read before any is counted.
  action add_files(files: List<File>) {
    queue if running

    var documents = List<Document>()
    for file in files {
      contents = await contents_of(file)
      documents.push(Document { name: Files.name(file), contents })
    }

    @added.add(documents)
  }

  action remove(id: Int) {
    queue if running

    await show_counting()
    @added.remove(id)
  }

  action set_skipping(is_ticked: Bool) {
    restart if running

    @skips_markup = is_ticked
    await show_counting()
    @added.count_afresh(is_ticked)
  }

  // Counting holds up the page, so it first gets time to say "Counting…".
  fn show_counting() {
    if @added.bytes() + @pasted.size >= slow_bytes { await sleep(100ms) }
  }

  // Escape is easily pressed by accident, and the text isn't saved anywhere.
  action escape() {
    skip if running

    if @counts.words + @total.words_skipped > 0
        or @total.pasted.outcome is :code(_)
        or @is_counting {
      if not await dialog.confirm(
        "Discard this text?",
        accept: "Discard",
        decline: "Keep it",
        is_destructive: true,
      ) {
        return
      }
    }

    await on.close()
  }

  <dialog.AlertDialog aria-labelledby="counter-title" on.close={escape()}>
    <uploads.DropZone class="stack counter" tabindex="-1" on.files={add_files(value)}>
      <h2 id="counter-title">"Count a text"</h2>
      <label>
        "Paste transcripts"
        <textarea autofocus value={edit @pasted}></textarea>
      </label>
      <small class="muted">
        "Each file is one recording, and so is the pasted text. Each interview belongs in exactly "
        "one file. Case and punctuation are ignored. The text isn't saved or sent anywhere."
      </small>
      <div class="row">
        <uploads.FileButton accept=".txt,text/plain" on.files={add_files(value)}>
          "Add text files"
        </uploads.FileButton>
        <small class="muted">"or drop them here"</small>
      </div>
      <label>
        <input type="checkbox" checked={@skips_markup} on.change={set_skipping(checked)}/>
        "Skip speaker names, time stamps and notes"
      </label>
      <small class="muted">
        "That's anything in [square brackets], a time such as 01:02, a subtitle's number, and a "
        "line's first word if it ends in a colon. Other markup counts as words."
      </small>
      if @lists_pasted or not @added.files.is_empty() {
        <ul>
          if @lists_pasted {
            <li><Report transcript={@total.pasted}/></li>
          }
          for file in @added.files {
            <li>
              <Report transcript={file}/>
              <button
                class="small ghost"
                aria-label="Remove {file.document.name}"
                on.click={remove(file.id)}
              >
                "Remove"
              </button>
            </li>
          }
        </ul>
      }
      <footer>
        <p id="totals">
          "{@total.recordings.with_noun("recording")}, "
          "{@total.words_skipped.with_noun("word")} skipped, "
          "{@total.words_left_out.with_noun("word")} left out as copies or repeats"
          if @total.warned.first() is some(first) {
            ". "
            <strong class="warned">
              match @total.warned.size {
                1 => "1 text has a warning: {first}"
                else => "{@total.warned.size.with_commas()} texts have a warning. The first is {first}"
              }
            </strong>
          }
        </p>
        <small id="next-way" class="muted">
          match @total.counts.best_way() {
            :by_recording => "Using these counts fills in both ways, and chooses “By recording”."
            :by_word => "With under {min_recordings} recordings, using these counts chooses “By word”, and blanks the counts by recording."
          }
        </small>
        <div class="row">
          <strong id="tally" role="status">
            if @is_counting {
              "Counting…"
            } else {
              "{@counts.words.with_noun("word")}, {@counts.forms.with_noun("form")}"
            }
          </strong>
          <button class="end" on.click={on.close()}>"Cancel"</button>
          <button
            class="primary"
            disabled={@counts.words == 0 or @is_counting}
            on.click={on.counted(@total.counts)}
          >
            "Use these counts"
          </button>
        </div>
      </footer>
    </uploads.DropZone>
  </dialog.AlertDialog>
}

// Says what became of a file, or of the pasted text.
view Report(transcript: Transcript) {
  <span>
    "{transcript.document.name}: {describe(transcript.outcome)}"
    for i, warning in transcript.outcome.warnings() key i {
      if i == 0 { ". " } else { " " }
      <strong class="warned">{advice(warning)}</strong>
    }
  </span>
}

// `Files.read_text` is slower for a large file, and doesn't say why it failed.
fn contents_of(file: File) -> Contents {
  bytes = await Files.read_bytes(file) else return :unreadable
  :text(bytes.utf8() else return :not_utf8)
}

fn describe(outcome: Outcome) -> Text {
  match outcome {
    :counted(0, 0, _) => "counted"
    :counted(0, skipped, _) => "counted, but {were_skipped(skipped)}"
    :counted(lost, skipped, _) =>
      "counted, but {lost.with_commas()} words were left out as repeats{also_skipped(skipped)}"
    :whole_copy(words, skipped) => "left out, since the same text is already counted ({words.with_noun("word")}){also_skipped(skipped)}"
    :only_markup(skipped) => "nothing is left to count after {were_skipped(skipped)}"
    :code(format) => "left out, since it's {format.description}. Export it as plain text."
    :not_utf8 => "left out, since it isn't UTF-8 text"
    :unreadable =>
      "left out, since it couldn't be read. If it's a folder, drop the files inside it instead."
  }
}

fn advice(warning: Warning) -> Text {
  match warning {
    :labels(forms) =>
      "Half or more of its lines begin with {forms.map(form => "“{form}”").join(" or ")}. "
        + "If those words weren't spoken, remove them or put them in square brackets."
    :version_of(name) => "It looks like another version of {name}. Keep just one of the two."
  }
}

fn were_skipped(words: Int) -> Text { "{words.with_noun("word was", "words were")} skipped" }

fn also_skipped(words: Int) -> Text {
  if words == 0 { "" } else { ", and {were_skipped(words)}" }
}
