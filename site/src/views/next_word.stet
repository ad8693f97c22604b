import ../rules/forecast { Forecast }
import ../rules/numbers

pub view NextWord(forecast: Forecast) {
  live chance = forecast.sample.chance_of_new()

  <section class="card next-word" aria-labelledby="chance-title">
    <div>
      <h2 id="chance-title">"Chance that the next word is new"</h2>
      <p id="chance" class="headline">{numbers.chance(@chance)}</p>
      <p id="coverage" class="muted">
        if 0.0 < @chance <= 0.25 {
          "That's about 1 word in {(1.0 / @chance).round().to_int_clamped().with_commas()}. "
        }
        "The forms you have cover "
        <strong>{numbers.percent(forecast.coverage_today())}</strong>
        " of fresh speech."
      </p>
      <p id="way" class="muted">
        <strong>"{forecast.sample.way().label}: "</strong>
        match forecast.sample.way() {
          :by_word => "the chance is the share of words whose form appears just once."
          :by_recording => "the chance is the share of words whose form is in just one recording."
        }
      </p>
    </div>
    <HundredWords new_words={(@chance * 100.0).round().to_int_clamped(0, 100)}/>
  </section>
}

// A sketch of a transcript. Since 37 has no factor in common with 100, multiplying by it scatters
// the new words without changing their number.
view HundredWords(new_words: Int) {
  <figure>
    <div class="hundred-words" aria-hidden="true">
      for i in 0..100 {
        <span
          class.new={(i * 37 + 41) % 100 < new_words}
          style.width="{10 + i * i * 7 % 23}px"
        ></span>
      }
    </div>
    <figcaption>
      "Of the next 100 words, "
      <strong>
        if new_words == 0 { "fewer than 1" } else { "about {new_words}" }
      </strong>
      " will be new."
    </figcaption>
  </figure>
}
