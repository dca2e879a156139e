import ../store
import ../words
import ../rules/standing { Standing }
import ../rules/submissions { Stage, Submission }

pub view StageBadge(stage: Stage) {
  <span
    class="badge"
    class.calm={stage == :waiting}
    class.hopeful={stage == :shortlisted}
    class.success={stage == :accepted}
    class.primary={stage == :rejected}
  >
    {stage.label}
  </span>
}

// It draws nothing unless the submission is shortlisted.
pub view ShortlistBadge(submission: Submission) {
  news = submission.shortlisted_on() else return

  <span class="badge hopeful">{words.shortlisted(news, store.today)}</span>
}

pub view StandingBadge(standing: Standing) {
  <span
    class="badge"
    class.hue-1={standing is :ready | :reprintable}
    class.calm={standing == :out}
    class.warning={standing == :held}
    class.success={standing == :sold}
  >
    {standing.label}
  </span>
}
