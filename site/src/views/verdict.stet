import ../rules/plan { Plan, verdict }

pub view Verdict(found: Plan) {
  <span class="badge {tone(found)}">{verdict(found)}</span>
}

table tone(found: Plan) -> Literal {
  :already_met(:firm)  => "success"
  :already_met(:rough) => "warning"
  :collect(_, :firm)   => "primary"
  :collect(_, :rough)  => "warning"
  :too_distant         => "danger"
}
