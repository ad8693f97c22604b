import ../rules/budget { tenths_of_hours }
import ../rules/typed_counts { count_problem, how_often, read_count }
import ../rules/typed_rates { read_pace }
import ../worksheet
import ./field { Field }
import ./sources { ExampleNote, Sources }

pub view CountsForm() {
  <section class="card stack" aria-labelledby="counts-title">
    <h2 id="counts-title">"Your collection"</h2>
    <Sources/>
    <div class="pair">
      <Field
        id="words"
        label="Words in all"
        inputmode="numeric"
        typed={worksheet.counts.words}
        problem={count_problem(worksheet.counts.words)}
        on.type={worksheet.set_words(value)}
      />
      <Field
        id="forms"
        label="Distinct forms"
        inputmode="numeric"
        typed={worksheet.counts.forms}
        problem={count_problem(worksheet.counts.forms)}
        on.type={worksheet.set_forms(value)}
      />
    </div>
    <HoursSoFar/>
    <RareCounts/>
    <ExampleNote/>
  </section>
}

// Researchers know how many hours they have, so this gives away a slip in the words.
view HoursSoFar() {
  words = read_count(worksheet.counts.words) else return
  pace = read_pace(worksheet.prices.words_per_hour) else return
  tenths = tenths_of_hours(words, pace)

  <p id="hours">
    "That's "
    <strong>"{(tenths / 10).with_commas()}.{tenths % 10} hours"</strong>
    " at {pace.with_commas()} words an hour."
  </p>
}

view RareCounts() {
  live sizes = worksheet.counts.rare.map(typed => read_count(typed) else 0)
  live largest = max(@sizes.max() else 0, 1)

  <fieldset class="rare-counts">
    <legend>"Forms that appear exactly…"</legend>
    for i, typed in worksheet.counts.rare key i {
      <Field
        id="rare-{i}"
        label={how_often(i + 1)}
        inputmode="numeric"
        typed={typed}
        problem={count_problem(typed)}
        on.type={worksheet.set_rare(i, value)}
      >
        if @sizes[i] > 0 {
          <span class="bar" style.width="{100 * @sizes[i] / @largest}%"></span>
        }
      </Field>
    }
  </fieldset>
}
