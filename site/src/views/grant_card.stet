// The money to spend, and what it would buy.
import ../rules/forecast { Forecast, horizon_multiple }
import ../rules/grant { Gain, Purchase, quote_for }
import ../rules/numbers { percent }
import ../worksheet { money }
import ./field { Field }
import ./verdict { Assumption, SizeVerdict, Verdict }

pub view GrantCard(forecast: Forecast) {
  live is_unreadable = worksheet.amount is none and not worksheet.typed_amount.is_blank()

  <section class="card stack grant" aria-labelledby="grant-title">
    <h2 id="grant-title">"What would it buy?"</h2>
    <Field
      id="amount"
      label="Money to spend"
      inputmode="numeric"
      typed={worksheet.typed_amount}
      problem={if @is_unreadable { "Enter a whole amount, from 0 to a trillion." } else { none }}
      on.type={worksheet.set_amount(value)}
    />
    if worksheet.amount is some(amount) {
      match quote_for(forecast, amount, worksheet.rates) {
        :needs_rates => <p role="status">
          "Correct the pace or the prices under “One recorded hour” to see what this would buy."
        </p>
        :needs_a_price => <p role="status">
          "Correct the prices under “One recorded hour”, which can't both be 0."
        </p>
        :under_an_hour(hour_cost) => <p role="status">
          "This doesn't pay for an hour, which costs {money(hour_cost)}."
        </p>
        :buys(purchase) => <Bought forecast={forecast} purchase={purchase}/>
      }
    } else {
      <p class="muted">"If the money is settled, enter it to see how far it would go."</p>
    }
  </section>
}

view Bought(forecast: Forecast, purchase: Purchase) {
  <p role="status">
    match purchase.prospect {
      :within_reach(gain, reliability) => <SizeVerdict
        forecast={forecast}
        size={gain.size}
        reliability={reliability}
      />
      :too_distant(_) => <Verdict found={:too_distant}/>
    }
  </p>
  <dl class="figures">
    <div><dt>"Recording"</dt><dd>{purchase.hours.with_noun("hour")}</dd></div>
    <div><dt>"Left over"</dt><dd>{money(purchase.left_over)}</dd></div>
    <div><dt>"More words"</dt><dd>{purchase.words.with_commas()}</dd></div>
    if purchase.prospect is :within_reach(gain, _) {
      <div><dt>"New forms"</dt><dd>{gain.forms.with_commas()}</dd></div>
      <div><dt>"Coverage"</dt><dd>{percent(gain.coverage)}</dd></div>
    }
  </dl>
  match purchase.prospect {
    :within_reach(_, _) => <Assumption id="grant-assumption" forecast={forecast}/>
    :too_distant(at_horizon) => <BeyondReach at_horizon={at_horizon}/>
  }
}

view BeyondReach(at_horizon: Gain) {
  <p>
    "That would take the collection past {horizon_multiple} times its size. At {horizon_multiple} times, it's expected to "
    "gain {at_horizon.forms.with_noun("new form")} and cover {percent(at_horizon.coverage)}. "
    "Today's counts say too little about what lies beyond, so count again partway."
  </p>
}
