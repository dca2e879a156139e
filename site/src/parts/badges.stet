import ../rules/standing { Standing }
import ../rules/submissions { Stage }

pub view StageBadge(stage: Stage) {
  <span
    class="badge"
    class.calm={stage == :waiting}
    class.hopeful={stage == :shortlisted}
    class.success={stage == :accepted}
    class.primary={stage == :rejected}
  >
    {stage.label}
  </span>
}

pub view StandingBadge(standing: Standing) {
  <span
    class="badge"
    class.hue-1={standing is :ready | :reprintable}
    class.calm={standing == :out}
    class.warning={standing == :held}
    class.success={standing == :sold}
  >
    {standing.label}
  </span>
}
