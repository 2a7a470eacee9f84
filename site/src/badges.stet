import /share/money { Standing }
import /share/orders { Status }

table status_tone(status: Status) -> Literal {
  :waiting   => "warning"
  :accepted  => "hue-1"
  :staked    => "success"
  :declined  => "danger"
  :withdrawn => ""
}

pub view StatusBadge(status: Status) {
  <span class="badge {status_tone(status)}">{status.label}</span>
}

table standing_tone(standing: Standing) -> Literal {
  :charged  => ""
  :disputed => "warning"
  :upheld   => "hue-1"
  :waived   => "success"
}

pub view StandingBadge(standing: Standing) {
  <span class="badge {standing_tone(standing)}">{standing.label}</span>
}
