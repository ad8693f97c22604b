// How far to trust an answer, as the cards and the table show it.
import ../rules/doubts { assumption, doubt_about }
import ../rules/forecast { Forecast, Words }
import ../rules/plan { Plan, Reliability, size_multiple, verdict }

pub view Verdict(found: Plan) {
  <span class="badge {tone(found)}">{verdict(found)}</span>
}

// How far to trust an estimate for a collection of this size, and why.
pub view SizeVerdict(forecast: Forecast, size: Words, reliability: Reliability) {
  live multiple = size_multiple(forecast, size)
  live is_doubted = doubt_about(forecast) is not none

  <Verdict found={:collect(size, reliability)}/>
  " The collection would be {@multiple / 100}.{(@multiple % 100).zero_pad(2)} times its size, "
  match reliability {
    :firm => "which today's counts can speak for."
    :rough if @is_doubted => "but the counts are in doubt, as the warning above says."
    :rough => "so count again partway."
  }
}

pub view Assumption(id: HtmlName, forecast: Forecast) {
  <p id={id}>{assumption(forecast.sample.way())}</p>
}

table tone(found: Plan) -> Literal {
  :already_met(:firm)  => "success"
  :already_met(:rough) => "warning"
  :collect(_, :firm)   => "primary"
  :collect(_, :rough)  => "warning"
  :too_distant         => "danger"
}
