import ../rules/forecast { horizon_multiple }
import ../rules/sample { Way }

pub view Method(way: Way) {
  <aside class="method">
    <h2>"How it's worked out, {way.label.lower_ascii()}"</h2>
    <div>
      <h3>"The next word"</h3>
      <p>
        "Every word spoken counts, and each different spelling is a form. The chance of a new form "
        match way {
          :by_word => "is the number seen once, divided by all the words (Good and Turing). "
          :by_recording => {
            "is the unshared words, divided by all the words, since a form that one speaker repeats "
            "is no better known to the next. "
          }
        }
        "Coverage is the rest, rounded down."
      </p>
    </div>
    <div>
      <h3>"The curve"</h3>
      <p>
        "Fisher's model is fitted to your ten counts, as Efron and Thisted did for Shakespeare. "
        if way is :by_recording {
          "The chance falls from today's as that model says, and new forms are forecast from those "
          "found in one recording. "
        }
        "The best case takes all unseen forms to be equally likely, as Chao does. Speech isn't like "
        "that, so budget for the main figure."
      </p>
    </div>
    <div>
      <h3>"How far to trust it"</h3>
      <p>
        "Estimates are called firm up to twice today's size, and rough up to {horizon_multiple} times. "
        match way {
          :by_word => "All assume more of the same kind of speech, in no special order. "
          :by_recording => "All assume more recordings like the ones you have. "
        }
        "New regions, speakers or topics bring more new forms, and cost more to cover."
      </p>
    </div>
  </aside>
}
