import ../rules/typed_rates { TypedRates, pace_problem, price_problem }
import ../worksheet { set_rates }
import ./field { Field }

pub view RatesForm() {
  live typed = worksheet.typed_rates

  <section class="card stack rates" aria-labelledby="rates-title">
    <h2 id="rates-title">"One recorded hour"</h2>
    <div class="pair">
      <Field
        id="pace"
        label="Words spoken"
        inputmode="numeric"
        typed={@typed.words_per_hour}
        problem={pace_problem(@typed.words_per_hour)}
        on.type={set_rates(TypedRates { ..@typed, words_per_hour: value })}
      />
      <Field
        id="currency"
        label="Currency"
        maxlength="8"
        typed={@typed.currency}
        problem={none}
        on.type={set_rates(TypedRates { ..@typed, currency: value })}
      />
      <Field
        id="recording"
        label="Cost to record"
        inputmode="numeric"
        typed={@typed.recording}
        problem={price_problem(@typed.recording)}
        on.type={set_rates(TypedRates { ..@typed, recording: value })}
      />
      <Field
        id="transcription"
        label="Cost to transcribe"
        inputmode="numeric"
        typed={@typed.transcription}
        problem={price_problem(@typed.transcription)}
        on.type={set_rates(TypedRates { ..@typed, transcription: value })}
      />
    </div>
    <small class="muted">
      "Use your own prices, for an hour of audio and not an hour of work. "
      "The currency is only a label."
    </small>
  </section>
}
