import /share/orders { Status }

table tone(status: Status) -> Literal {
  :waiting   => "warning"
  :accepted  => "hue-1"
  :staked    => "success"
  :declined  => "danger"
  :withdrawn => ""
}

pub view StatusBadge(status: Status) { <span class="badge {tone(status)}">{status.label}</span> }
