import messages
import ./rules/crowded
import ./rules/examples { send, small_book, sold, submission, today }
import ./rules/magazines { Magazine }
import ./rules/model
import ./rules/poets { heron, lantern, post, quill, titles_of }

with Intl = messages.English {}

test "each letter is to its own magazine, from its own writer, and says the right thing" {
  work = "my story “Story 3”, which I sent on February 9, 2027"
  (purpose, subject, opening) = each(
    (
      Purpose.inquiry,
      "Inquiry",
      "I’m writing to ask whether {work}, is still under consideration.",
    ),
    (
      :sold_elsewhere,
      "Withdrawal",
      "I’m writing to withdraw {work}, as it has been accepted elsewhere.",
    ),
    (:breach, "Withdrawal", "I’m writing to withdraw {work}. I sent it out by mistake"),
    (:farewell, "Withdrawal", "As I haven’t had a decision on {work}, I’m withdrawing it"),
  )

  var book = small_book()
  send(edit book, 3, 4, 20)
  if purpose == :sold_elsewhere { send(edit book, 3, 1, 20, outcome: sold(1)) }
  letter = draft(purpose, submission(1, 3, 4, 20), book)
  expect letter.subject == "{subject}: “Story 3” by Member 2"
  expect letter.body.starts_with("Dear editors of Magazine 4,\n\n{opening}")
  expect letter.body.ends_with("\n\nWith thanks,\nMember 2")
}

// Quill has all four of Ann's poems. Heron has accepted A, and Lantern holds B exclusively.
fn mixed_packet() -> Logbook {
  var book = poets.group(terms: Magazine { ..lantern, is_exclusive: true })
  post(edit book, "A B C D", quill, "2027-02-01")
  post(edit book, "A", heron, "2027-02-01", outcome: sold(1))
  post(edit book, "B", lantern, "2027-02-01")
  book
}

test "a packet's letter names what it covers and what's still on offer, and logs only the first" {
  sent = "which I sent on February 1, 2027"
  offer = "\n\nMy poems “C” and “D”, from the same packet, are still on offer."
  (purpose, from, changed, message) = each(
    (
      Purpose.inquiry,
      3,
      "C D",
      "I’m writing to ask whether my poems “C” and “D”, {sent}, are still under consideration. I know how much you have to read, and I’d be glad of any news when you have a moment.",
    ),
    (
      :farewell,
      2,
      "C D",
      "As I haven’t had a decision on my poems “C” and “D”, {sent}, I’m withdrawing them so that I can send them elsewhere.",
    ),
    (
      :sold_elsewhere,
      0,
      "A",
      "I’m writing to withdraw my poem “A”, {sent}, as it has been accepted elsewhere. I’m sorry for any trouble, and hope to send you something new before long.{offer}",
    ),
    (
      :breach,
      1,
      "B",
      "I’m writing to withdraw my poem “B”, {sent}. I sent it out by mistake while it wasn’t free, and I’m sorry for the trouble.{offer}",
    ),
  )

  var book = mixed_packet()
  before = book.submissions.values()
  opened = before[from]
  expect draft(purpose, opened, book).body
    == "Dear editors of Quill,\n\n{message}\n\nWith thanks,\nAnn"
  drafted = scope_of(book, purpose, opened)
  log(edit book, purpose, opened, drafted, today)
  expect titles_of(book, book.submissions.values().filter(it => not before.has(it))) == changed
}

test "a withdrawal doesn't name a poem that its own magazine has accepted" {
  var book = mixed_packet()
  post(edit book, "C", quill, "2027-02-20", outcome: sold(1))
  letter = draft(:sold_elsewhere, book.submissions.values()[0], book)
  expect letter.subject == "Withdrawal: “A” by Ann" and not letter.body.contains("“C”")
  expect letter.body.contains("My poem “D”, from the same packet, is still on offer.")
}

fn named_in(text: Str, book: Logbook, sent: [Submission]) -> Set<Text> {
  Set.of(titles_in(book, sent).keys().filter(title => text.contains("“{title}”")))
}

fn titles_in(book: Logbook, sent: [Submission]) -> Set<Text> {
  Set.of(sent.map(it => Text(model.piece_of(book, it).title)))
}

test "on made-up logs, each letter names and changes just what the model says" {
  set_time_limit(120s)
  book = crowded.book(each(0..crowded.seed_count))
  everything = book.submissions.values()
  for opened in everything.filter(it => it.is_open()) {
    packet = model.packet_of(book, opened)
    free = model.to_ask(book, packet)
    sold_ones = packet.filter(it => it.is_open() and model.next_step(book, it) == :withdraw)
    (purpose, covered): (Purpose, List<Submission>) = match model.next_step(book, opened) {
      :wait | :inquire => (:inquiry, free)
      :give_up => (:farewell, free)
      :withdraw => (:sold_elsewhere, sold_ones)
      :breach => (:breach, [opened])
      :correct_the_log => continue
    }

    paragraphs = draft(purpose, opened, book).body.split_text("\n\n").list()
    expect named_in(paragraphs[1], book, everything) == titles_in(book, covered)
    expect named_in(paragraphs[2], book, everything)
      == titles_in(book, free.filter(it => not covered.has(it)))

    var after = copy book
    log(edit after, purpose, opened, scope_of(book, purpose, opened), today)
    expect everything.filter(it => after.submissions.get(it.id) != it) == covered
  }
}
