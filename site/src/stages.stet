// How each stage of an offer is shown.
import ../../share/offer_stage { Stage }

pub table label(stage: Stage) -> Str {
  :waiting   => "Waiting"
  :blocked   => "Can't be filled"
  :accepted  => "Accepted"
  :declined  => "Declined"
  :withdrawn => "Withdrawn"
  :countered => "Countered"
  :expired   => "Expired"
}

table tone(stage: Stage) -> Literal {
  :waiting  => "warning"
  :blocked  => "danger"
  :accepted => "success"
  else      => ""
}

pub view StageBadge(stage: Stage) { <span class="badge {tone(stage)}">{label(stage)}</span> }
