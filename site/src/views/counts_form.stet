import ../rules/budget { tenths_of_hours }
import ../rules/sample { Way }
import ../rules/typed_counts { count_problem, how_often, read_count, recordings_problem }
import ../rules/typed_rates { read_pace }
import ../worksheet
import ./field { Field }
import ./sources { ExampleNote, Sources }

pub view CountsForm() {
  <section class="card stack" aria-labelledby="counts-title">
    <h2 id="counts-title">"Your collection"</h2>
    <Sources/>
    <div class="pair">
      <Field
        id="words"
        label="Words in all"
        inputmode="numeric"
        typed={worksheet.counts.words}
        problem={count_problem(worksheet.counts.words)}
        on.type={worksheet.set_words(value)}
      />
      <Field
        id="forms"
        label="Distinct forms"
        inputmode="numeric"
        typed={worksheet.counts.forms}
        problem={count_problem(worksheet.counts.forms)}
        on.type={worksheet.set_forms(value)}
      />
    </div>
    <HoursSoFar/>
    <WayChoice/>
    if worksheet.way is :by_recording { <RecordingTotals/> }
    <RareCounts key={worksheet.way} way={worksheet.way}/>
    <ExampleNote/>
  </section>
}

// Researchers know how many hours they have, so this gives away a slip in the words.
view HoursSoFar() {
  words = read_count(worksheet.counts.words) else return
  pace = read_pace(worksheet.typed_rates.words_per_hour) else return
  tenths = tenths_of_hours(words, pace)

  <p id="hours">
    "That's "
    <strong>"{(tenths / 10).with_commas()}.{tenths % 10} hours"</strong>
    " at {pace.with_commas()} words an hour."
  </p>
}

view WayChoice() {
  <fieldset class="ways">
    <legend>"Way of counting"</legend>
    for way in Way.all {
      <label>
        <input
          type="radio"
          name="way"
          checked={worksheet.way == way}
          on.change={worksheet.set_way(way)}
        />
        {way.label}
      </label>
    }
  </fieldset>
}

view RecordingTotals() {
  live typed = worksheet.counts.by_recording

  <div class="pair">
    <Field
      id="recordings"
      label="Recordings"
      inputmode="numeric"
      typed={@typed.recordings}
      problem={recordings_problem(@typed.recordings)}
      on.type={worksheet.set_recordings(value)}
    />
    <Field
      id="unshared-words"
      label="Unshared words"
      inputmode="numeric"
      typed={@typed.unshared_words}
      problem={count_problem(@typed.unshared_words)}
      on.type={worksheet.set_unshared_words(value)}
    />
  </div>
  <small class="muted">
    "Unshared words are all the words whose form is found in only one recording."
  </small>
}

view RareCounts(way: Way) {
  live fields = worksheet.counts.rare_counts(way)
  live sizes = @fields.map(typed => read_count(typed) else 0)
  live largest = max(@sizes.max() else 0, 1)

  <fieldset class="rare-counts {way.name}">
    <legend>
      if way is :by_word { "Forms that appear exactly…" } else { "Forms found in exactly…" }
    </legend>
    for i, typed in @fields key i {
      <Field
        id="rare-{i}"
        label={if way is :by_word { how_often(i + 1) } else { (i + 1).with_noun("recording") }}
        inputmode="numeric"
        typed={typed}
        problem={count_problem(typed)}
        on.type={worksheet.set_rare(way, i, value)}
      >
        if @sizes[i] > 0 {
          <span class="bar" style.width="{100 * @sizes[i] / @largest}%"></span>
        }
      </Field>
    }
  </fieldset>
}
