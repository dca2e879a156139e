import messages
import ./rules/examples { small_book, submission }

with Intl = messages.English {}

test "each letter is to its own magazine, from its own writer, and says the right thing" {
  work = "my story “Story 3”, which I sent on February 9, 2027"
  (purpose, subject, opening) = each(
    (
      Purpose.inquiry,
      "Inquiry",
      "I’m writing to ask whether {work}, is still under consideration.",
    ),
    (
      :sold_elsewhere,
      "Withdrawal",
      "I’m writing to withdraw {work}, as it has been accepted elsewhere.",
    ),
    (:apology, "Withdrawal", "I’m writing to withdraw {work}. I sent it out by mistake"),
    (:farewell, "Withdrawal", "As I haven’t heard about {work}, I’m withdrawing it"),
  )

  letter = draft(purpose, submission(1, 3, 4, 20), small_book())
  expect letter.subject == "{subject}: “Story 3” by Member 2"
  expect letter.body.starts_with("Dear editors of Magazine 4,\n\n{opening}")
  expect letter.body.ends_with("\n\nWith thanks,\nMember 2")
}
