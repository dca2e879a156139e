import ../rules/submissions { Stage }

pub view StageBadge(stage: Stage) {
  <span
    class="badge"
    class.calm={stage == :waiting}
    class.success={stage == :accepted}
    class.primary={stage == :rejected}
  >
    {stage.label}
  </span>
}
