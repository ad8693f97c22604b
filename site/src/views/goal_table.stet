import browser
import icons { Icon }
import extra/data_table { column }
import ../rules/comparison { Option }
import ../rules/forecast { Forecast }
import ../rules/numbers { percent }
import ../rules/plan { plan_for }
import ../worksheet
import ./verdict { Verdict }

pub view GoalTable(forecast: Forecast) {
  live options = comparison.compare(forecast, worksheet.goal, worksheet.rates)

  // Every column rises with the goal, so there's nothing to sort by.
  live columns = [
    column("goal", "Goal", sortable: false),
    column("verdict", "Reliability", sortable: false),
    column("words", "More words", sortable: false, numeric: true),
    column("forms", "New forms", sortable: false, numeric: true),
    column("hours", "Hours", sortable: false, numeric: true),
    column("cost", "Cost", sortable: false, numeric: true),
  ]
  live table = data_table.table(@options, option => "{option.goal}", @columns)

  fn download() {
    Files.download(
      File(
        [comparison.to_csv(forecast, worksheet.goal, worksheet.typed_rates)],
        "coverage-goals.csv",
      )
    )
  }

  <section class="card stack comparison" aria-labelledby="comparison-title">
    <header class="row">
      <h2 id="comparison-title">"Goals side by side"</h2>
      <button class="ghost small end" on.click={download()}>
        <Icon name={icons.download}/>"Download CSV"
      </button>
    </header>
    <data_table.Table table={@table} label="Goals" empty="There are no goals left to compare.">
      view cell(option, field) {
        <Cell forecast={forecast} option={option} field={field}/>
      }
    </data_table.Table>
  </section>
}

view Cell(forecast: Forecast, option: Option, field: Str) {
  match field {
    "goal" => {
      <button
        class="small"
        aria-label="Aim for {percent(option.goal)}"
        aria-pressed={worksheet.goal == option.goal}
        on.click={worksheet.choose_goal(option.goal)}
      >
        {percent(option.goal)}
      </button>
    }
    "verdict" => <Verdict found={plan_for(forecast, option.goal)}/>
    "words" => "{figure(option.words)}"
    "forms" => "{figure(option.forms)}"
    "hours" => "{figure(option.hours)}"
    else => if option.cost is some(cost) { "{worksheet.money(cost)}" } else { "–" }
  }
}

fn figure(number: Int?) -> Text { number?.with_commas() else "–" }
