// A chart of how many of a magazine's submissions have been answered after each wait.
import ../rules/reply_times { ReplyTimes }
import ../words

// The chart has at most this many intervals along the bottom.
const most_intervals = 7

pub view ReplyCurve(times: ReplyTimes, ask_after: Int) {
  longest = times.waits.last()?.days else return
  interval = interval_for(max(longest, ask_after))
  span = (max(longest, ask_after) / interval + 1) * interval
  alone = times.replies_alone()
  has_silences = times.waits.any(wait => not wait.was_answered)

  <figure>
    <div
      class="plot"
      role="img"
      aria-label="{times.percent_answered_by(longest)}% are answered within {words.days(longest)}."
    >
      for percent in [0, 50, 100] {
        <div class="level" style.bottom="{percent}%"><span>"{percent}%"</span></div>
      }
      for days in 0..=span by interval {
        <span class="tick" style.left="{along(days, span)}%">{days}</span>
      }
      <svg viewBox="0 0 {span} 100" preserveAspectRatio="none">
        <polygon class="area" points="{steps(times)} {longest},100"/>
        if has_silences { <polyline class="alone" points={steps(alone)}/> }
        <polyline class="curve" points={steps(times)}/>
      </svg>
      <div class="ask" style.left="{along(ask_after, span)}%">
        <span>"Ask on day {ask_after}"</span>
      </div>
      for i, wait in times.waits key i {
        if wait.was_answered { continue }
        <div
          class="silence"
          style.left="{along(wait.days, span)}%"
          style.bottom="{times.percent_answered_by(wait.days)}%"
        ></div>
      }
    </div>
    <figcaption>
      <span><i class="key-curve"></i>"Share answered, by days of waiting"</span>
      if has_silences {
        <span><i class="key-silence"></i>"No reply, so far or ever"</span>
        <span><i class="key-alone"></i>"If only replies were counted"</span>
      }
    </figcaption>
  </figure>
}

fn interval_for(days: Int) -> Int {
  var interval = if days < 10 * most_intervals { 10 } else { 30 }
  while days >= interval * most_intervals { interval *= 2 }

  interval
}

fn along(days: Int, span: Int) -> F64 { F64(days * 1000 / span) / 10.0 }

// The corners of the staircase, in days across and in percent down from the top.
fn steps(times: ReplyTimes) -> Text {
  var points = "0,100", height = 100
  for step in times.curve {
    points.add(" {step.days},{height}")
    height = 100 - step.percent()
    points.add(" {step.days},{height}")
  }

  "{points} {times.waits.last()?.days else 0},{height}"
}
