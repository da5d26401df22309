// The small labels that several screens show.
import ../../share/ordering { Difficulty }
import ../../src/catalog { Standing }
import ../../src/records { RunStatus }
import ../../src/stock { Health }

// One to three pips, as on a puzzle page, so that it doesn't rest on color.
pub view DifficultyMark(difficulty: Difficulty) {
  <span class="difficulty {difficulty.name}">
    <span class="pips" aria-hidden="true">
      for level in Difficulty.all { <i class.on={Int(level) <= Int(difficulty)}></i> }
    </span>
    <span class="word">{difficulty.label}</span>
  </span>
}

pub view StandingBadge(standing: Standing) {
  <span class="badge" class.success={standing is :fresh} class.primary={standing is :reusable}>
    {standing.label}
  </span>
}

pub view StatusBadge(status: RunStatus) {
  <span class="badge" class.warning={status is :waiting} class.success={status is :confirmed}>
    {status.label}
  </span>
}

pub view HealthBadge(health: Health) {
  <span class="badge" class.warning={health is :low} class.danger={health is :short}>
    {health.label}
  </span>
}
