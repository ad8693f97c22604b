import ../rules/forecast { horizon_multiple }

pub view Method() {
  <aside class="method">
    <h2>"How it's worked out"</h2>
    <div>
      <h3>"The next word"</h3>
      <p>
        "Every word spoken counts, and each different spelling is a form. The chance of a new form "
        "is the number seen once, divided by all the words (Good and Turing). Coverage is the rest, "
        "rounded down."
      </p>
    </div>
    <div>
      <h3>"The curve"</h3>
      <p>
        "Fisher's model is fitted to your ten counts, as Efron and Thisted did for Shakespeare. "
        "The best case takes all unseen forms to be equally likely, as Chao does. Speech isn't like "
        "that, so budget for the main figure."
      </p>
    </div>
    <div>
      <h3>"How far to trust it"</h3>
      <p>
        "Estimates are called firm up to twice today's size, and rough up to {horizon_multiple} times. "
        "All assume more of the same kind of speech, in no special order. New regions, speakers or "
        "topics bring more new forms, and cost more to cover."
      </p>
    </div>
  </aside>
}
