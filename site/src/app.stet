import icons { Icon }
import widgets/dialog
import widgets/toasts
import ./rules/doubts { advice, doubt_about }
import ./rules/sample { min_recordings }
import ./rules/typed_counts
import ./views/chart { Chart }
import ./views/counts_form { CountsForm }
import ./views/goal_card { GoalCard }
import ./views/goal_table { GoalTable }
import ./views/grant_card { GrantCard }
import ./views/method { Method }
import ./views/next_word { NextWord }
import ./views/rates_form { RatesForm }
import ./views/share { ShareButton }
import ./worksheet

view Page() {
  <div class="page">
    <header class="masthead">
      <hgroup>
        <h1>"How Much More Text"</h1>
        <p>
          <i lang="is">"Hestur, hest, hesti, hests:"</i>
          " one word, many forms. See how many you've yet to hear, and what hearing them would cost."
        </p>
      </hgroup>
      <ShareButton/>
    </header>
    <main>
      <div class="inputs"><CountsForm/><RatesForm/></div>
      <div class="results">
        if worksheet.forecast is some(forecast) {
          if doubt_about(forecast) is some(doubt) {
            <p class="alert warning" role="status">{advice(forecast.sample.way(), doubt)}</p>
          }
          <NextWord forecast={forecast}/>
          <Chart forecast={forecast}/>
          <GoalCard forecast={forecast}/>
          <GrantCard forecast={forecast}/>
          <GoalTable forecast={forecast}/>
        } else {
          <NoEstimate/>
        }
      </div>
      <Method way={worksheet.way}/>
    </main>
    <dialog.ConfirmDialog/>
    <toasts.ToastList/>
  </div>
}

view NoEstimate() {
  <section
    class="card no-estimate"
    class.refused={worksheet.reading is not :unfinished(_)}
    role="status"
  >
    match worksheet.reading {
      :unfinished(blanks) => {
        <Icon name={icons.pencil_line}/>
        <h2>"{blanks.with_noun("count")} to go"</h2>
        <p>"Fill in every count to see the estimate. Enter 0 where there are no such forms."</p>
      }
      :unreadable => {
        <Icon name={icons.circle_alert}/>
        <h2>"A count can't be read"</h2>
        <p>"Correct the marked field to see the estimate."</p>
      }
      :too_few_recordings => {
        <Icon name={icons.circle_alert}/>
        <h2>"Too few recordings"</h2>
        <p>"Counting by recording takes {min_recordings} or more. With fewer, choose “By word”."</p>
      }
      :impossible(counts, reason) => {
        <Icon name={icons.circle_alert}/>
        <h2>"These counts can't all be true"</h2>
        <p>{typed_counts.explain(counts, reason)}</p>
      }
      :accepted(_) => {}
    }
  </section>
}
