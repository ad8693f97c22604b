// The coverage goal, and what it would take.
import ../rules/doubts { doubt_about }
import ../rules/extension { extension_to }
import ../rules/forecast { Forecast, Words, full_coverage, horizon_multiple }
import ../rules/numbers { percent }
import ../rules/plan { Goal, Reliability, firm_limit, plan_for }
import ../worksheet { money }
import ./field { Field }
import ./verdict { Assumption, SizeVerdict, Verdict }

pub view GoalCard(forecast: Forecast) {
  <section class="card stack goal" aria-labelledby="goal-title">
    <h2 id="goal-title">"What would it take?"</h2>
    <div class="goal-controls">
      <Field
        id="goal"
        label="Coverage goal (%)"
        inputmode="decimal"
        typed={worksheet.typed_goal}
        problem={if worksheet.goal is none { "Enter 0.01 to 99.99." } else { none }}
        on.type={worksheet.set_goal(value)}
      />
      <GoalSlider forecast={forecast}/>
    </div>
    <div class="answer" tabindex="-1">
      if worksheet.goal is some(goal) {
        match plan_for(forecast, goal) {
          :already_met(reliability) => <AlreadyMet forecast={forecast} reliability={reliability}/>
          :collect(words, reliability) => <Estimate
            forecast={forecast}
            goal={goal}
            words={words}
            reliability={reliability}
          />
          :too_distant => <TooDistant forecast={forecast}/>
        }
      } else {
        <p class="muted">
          "Set a goal, with up to two decimals: the share of fresh speech whose forms should already "
          "be in the collection. No collection can be shown to reach 100%."
        </p>
      }
    </div>
  </section>
}

// The track runs from today's coverage to a little past the horizon, and is colored by reliability.
// A browser clamps a slider's value to its range, so each new range gets a new slider.
view GoalSlider(forecast: Forecast) {
  live firm = if doubt_about(forecast) is none {
    forecast.coverage_at(firm_limit(forecast))
  } else {
    @low
  }

  live farthest = forecast.coverage_at(forecast.horizon())
  live low = forecast.coverage_today().clamp(1, full_coverage - 2)
  live high = (@farthest + (@farthest - @low) / 4 + 1).clamp(@low + 1, full_coverage - 1)

  <div class="goal-slider">
    <div class="track">
      if @firm > @low { <span class="firm" style.flex-grow={@firm - @low}></span> }
      <span class="rough" style.flex-grow={max(@farthest - @firm, 0)}></span>
      <span class="distant" style.flex-grow={max(@high - @farthest, 0)}></span>
    </div>
    <input
      type="range"
      key={(@low, @high)}
      aria-label="Slide the goal"
      aria-valuetext={worksheet.goal.map(goal => percent(goal)) else "No goal"}
      min={@low}
      max={@high}
      value={(worksheet.goal else @low).clamp(@low, @high)}
      on.input={worksheet.choose_goal(value)}
    />
    <small class="muted">{percent(@low)}</small>
    <small class="muted">{percent(@high)}</small>
  </div>
}

view Estimate(forecast: Forecast, goal: Goal, words: Words, reliability: Reliability) {
  live added = extension_to(forecast, words, worksheet.rates)

  <p id="verdict" role="status">
    <SizeVerdict forecast={forecast} size={words} reliability={reliability}/>
  </p>
  <dl class="figures">
    <div><dt>"More words"</dt><dd>{@added.words.with_commas()}</dd></div>
    <div><dt>"New forms"</dt><dd>{@added.forms.with_commas()}</dd></div>
    if @added.budget is some(budget) {
      <div><dt>"Recording"</dt><dd>{budget.hours.with_noun("hour")}</dd></div>
      <div><dt>"Cost"</dt><dd>{money(budget.total)}</dd></div>
    }
  </dl>
  <p id="breakdown" class="muted">
    if @added.budget is some(budget) {
      "That's {money(budget.recording)} to record and {money(budget.transcription)} to transcribe."
      if plan_for(forecast.best_case(), goal) is :collect(fewest, _) {
        least = extension_to(forecast.best_case(), fewest, worksheet.rates)
        if least.budget is some(best) and best.hours < budget.hours {
          " In the best case, {best.hours.with_noun("hour")} and {money(best.total)} would do."
        }
      }
    } else {
      "Correct the figures under “One recorded hour” to see hours and cost."
    }
  </p>
  <Assumption id="assumption" forecast={forecast}/>
}

view AlreadyMet(forecast: Forecast, reliability: Reliability) {
  <p id="verdict" role="status">
    <Verdict found={:already_met(reliability)}/>
    today = percent(forecast.coverage_today())
    match reliability {
      :firm => " The collection covers {today} today, so this goal needs no more recording."
      :rough => " They put coverage at {today} today. Read the warning above before you stop recording."
    }
  </p>
  <Assumption id="assumption" forecast={forecast}/>
}

view TooDistant(forecast: Forecast) {
  live farthest = forecast.coverage_at(forecast.horizon())
  live has_nearer_goal = @farthest > forecast.coverage_today()

  <p id="verdict" role="status">
    <Verdict found={:too_distant}/>
  </p>
  <p id="breakdown">
    "Even at {horizon_multiple} times its size, the collection is expected to cover only {percent(@farthest)}. "
    "Today's counts say too little about what lies beyond that to put a price on it. "
    if @has_nearer_goal {
      "Budget for a nearer goal, and then count again."
    } else {
      "No goal above today's coverage is in reach, so collect more and count again."
    }
  </p>
  if @has_nearer_goal {
    <button on.click={worksheet.choose_goal(@farthest)}>
      "Aim for {percent(@farthest)} instead"
    </button>
  }
}
