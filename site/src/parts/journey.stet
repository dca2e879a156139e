// A piece's submissions, as bars along one stretch of time.
import locale
import time { Date }
import ../rules/submissions { Sale, Submission }
import ../store
import ../words
import ./badges { StageBadge }
import ./links { MagazineLink }
import ./submission_menu { SubmissionMenu }

data Span { first: Date, last: Date }

fn Span.percent(self, date: Date) -> Int {
  time.days_between(@first, date) * 100 / max(1, time.days_between(@first, @last))
}

// It runs to today, or on to the day that the last rights return.
fn span_of(history: [Submission], today: Date) -> Span {
  ends = history.map(it => it.sale()?.rights_return() else it.ended() else today)
  Span {
    first: history.map(it => it.sent).min() else today,
    last: (ends + [today]).max() else today,
  }
}

pub view Journey(history: [Submission]) {
  live span = span_of(history, store.today)

  <ul class="rows" tabindex="-1">
    for submission in history.sorted_by(it => it.sent) {
      magazine = store.book.magazines.get(submission.magazine) else continue
      <li class="leg" data-stage={submission.stage()}>
        <div class="what">
          <span>
            <MagazineLink magazine={magazine}/> " " <StageBadge stage={submission.stage()}/>
          </span>
          <small class="dates">{dates(submission, store.today)}</small>
          if submission.sale() is some(sale) {
            <small class="terms">{terms(sale, store.today)}</small>
          }
          if not submission.note.is_empty() { <small class="note">{submission.note}</small> }
        </div>
        <Lane submission={submission} span={@span}/>
        <SubmissionMenu submission={submission}/>
      </li>
    }
  </ul>
  <div class="axis" aria-hidden="true">
    <span>{locale.date(@span.first)}</span>
    if @span.last != store.today { <span>"The dashed line is today"</span> }
    <span>
      if @span.last == store.today { "Today" } else { {locale.date(@span.last)} }
    </span>
  </div>
}

view Lane(submission: Submission, span: Span) {
  start = span.percent(submission.sent)
  end = span.percent(submission.ended() else store.today)

  <div class="lane" aria-hidden="true">
    if submission.sale() is some(sale) {
      <div
        class="rights"
        style.left="{end}%"
        style.right="{100 - span.percent(sale.rights_return() else span.last)}%"
      ></div>
    }
    <div class="bar" style.left="{start}%" style.right="{100 - end}%"></div>
    <div class="today" style.left="{span.percent(store.today)}%"></div>
  </div>
}

fn dates(submission: Submission, today: Date) -> Text {
  sent = words.date(submission.sent, today)
  days = words.days(submission.days_out(today))
  if submission.shortlisted_on() is some(news) {
    return "Sent {sent} · {words.shortlisted(news, today)} · {days} so far"
  }

  ended = submission.ended() else return "Sent {sent} · {days} so far"
  "{sent} to {words.date(ended, today)} · {days}"
}

fn terms(sale: Sale, today: Date) -> Text {
  published = sale.published else return "No publication date yet"
  appears = "{if published > today { "Appears" } else { "Published" }} {locale.date(published)}"
  back = sale.rights_return() else return appears
  "{appears} · rights {if back > today { "return" } else { "returned" }} {locale.date(back)}"
}
