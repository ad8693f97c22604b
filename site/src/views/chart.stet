// The discovery curve. Its lines are a stretched SVG, and its labels and dots are HTML, so that
// they keep their size and shape at any width.
import ../rules/curve { Point, best_case_curve, discovery_curve, last_index, point_at, today_index }
import ../rules/extension { extension_to }
import ../rules/forecast { Forecast }
import ../rules/numbers { percent }
import ../rules/plan { firm_limit, plan_for }
import ../rules/plot { Plot, tick_label, ticks }
import ../worksheet

pub view Chart(forecast: Forecast) {
  var probed: Int? = none
  live points = discovery_curve(forecast)
  live frame = Plot(@points[last_index])
  live readout = describe(forecast, @points[@probed else today_index])

  fn probe_at(share_of_width: F64) {
    multiple = share_of_width * @frame.max_words / F64(forecast.sample.words())
    @probed = (multiple * F64(today_index)).round().to_int_clamped(0, last_index)
  }

  fn move_probe(steps: Int) {
    @probed = ((@probed else today_index) + steps).clamp(0, last_index)
  }

  <section class="card chart" aria-labelledby="chart-title">
    <h2 id="chart-title">"Discovery curve"</h2>
    <small class="muted">"Distinct forms"</small>
    <div
      class="plot"
      role="slider"
      tabindex="0"
      aria-label="Point on the discovery curve"
      aria-valuemin="0"
      aria-valuemax={last_index}
      aria-valuenow={@probed else today_index}
      aria-valuetext={@readout}
      on.pointermove={probe_at(event.x / event.width)}
      on.pointerdown={probe_at(event.x / event.width)}
      on.mouseleave={@probed = none}
      on.blur={@probed = none}
      on.keydown={
        if event.alt or event.ctrl or event.meta { return }
        move_probe(steps_for(event.key) else return)
        event.prevent_default()
      }
    >
      <Zones frame={@frame} forecast={forecast}/>
      <Axes frame={@frame}/>
      <Lines frame={@frame} points={@points} fewest={best_case_curve(forecast)}/>
      <Marker frame={@frame} point={@points[today_index]} kind="today" label="Today"/>
      if worksheet.goal is some(goal) and plan_for(forecast, goal) is :collect(words, _) {
        point = point_at(forecast, words)
        <Marker frame={@frame} point={point} kind="target" label="{percent(goal)} goal"/>
      }
      if @probed is some(index) {
        <Marker frame={@frame} point={@points[index]} kind="probe" label=""/>
      }
    </div>
    <small class="muted x-title">"Words in the collection"</small>
    <p id="readout">{@readout}</p>
    <ul class="legend muted">
      <li class="past">"So far (reconstructed)"</li>
      <li class="future">"Forecast"</li>
      <li class="band">"Best case: new forms run out sooner"</li>
    </ul>
  </section>
}

// These are the keys of any slider.
table steps_for(key: Str) -> Int? {
  "ArrowRight" or "ArrowUp"  => 1
  "ArrowLeft" or "ArrowDown" => -1
  "PageUp"                   => 5
  "PageDown"                 => -5
  "End"                      => last_index
  "Home"                     => -last_index
  else                       => none
}

fn describe(forecast: Forecast, point: Point) -> Text {
  (words, forms) = (point.words.with_noun("word"), point.forms.with_noun("form"))
  today = forecast.sample.words()
  if point.words < today { return "At {words}: about {forms}." }

  coverage = percent(forecast.coverage_at(point.words))
  if point.words == today { return "Today: {words}, {forms} and {coverage} coverage." }

  estimate = "At {words}: about {forms} and {coverage} coverage"
  budget = extension_to(forecast, point.words, worksheet.rates).budget else return "{estimate}."
  "{estimate}, for {budget.hours.with_noun("hour")} and {worksheet.money(budget.total)}."
}

view Zones(frame: Plot, forecast: Forecast) {
  live today = frame.x(forecast.sample.words())
  live firm = frame.x(firm_limit(forecast))
  live horizon = frame.x(forecast.horizon())

  <div class="zones">
    <span style.width="{@today}%">"Collected"</span>
    if @firm > @today {
      <span class="firm" style.width="{@firm - @today}%">"Firm"</span>
    }
    <span class="rough" style.width="{@horizon - @firm}%">"Rough"</span>
    <span class="distant" style.width="{100.0 - @horizon}%">"Too distant"</span>
  </div>
}

view Axes(frame: Plot) {
  for words in ticks(frame.max_words) {
    <span class="x-tick" style.left="{frame.x(words)}%">{tick_label(words)}</span>
  }
  for forms in ticks(frame.max_forms) {
    <div class="y-tick" style.top="{frame.y(forms)}%"><span>{tick_label(forms)}</span></div>
  }
}

view Lines(frame: Plot, points: [Point], fewest: [Point]) {
  <svg viewBox="0 0 100 100" preserveAspectRatio="none" aria-hidden="true">
    ahead = frame.outline(points[today_index..])
    <polygon class="band" points="{ahead} {frame.outline(fewest.reversed())}"/>
    <polyline class="past" points={frame.outline(points[..today_index + 1])}/>
    <polyline class="future" points={ahead}/>
  </svg>
}

view Marker(frame: Plot, point: Point, kind: Literal, label: Str) {
  <div
    class="marker {kind}"
    style.left="{frame.x(point.words)}%"
    style.top="{frame.y(point.forms)}%"
  >
    <span>{label}</span>
  </div>
}
