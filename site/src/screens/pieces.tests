import test_tabs
import ../browsing { cells, open_with }
import ../rules/examples { days_ago, magazine, send, small_book, sold, story }
import ../rules/magazines { Magazine }

with test_tabs

test "each piece shows how it stands, and how many magazines it may go to" {
  var book = small_book()
  book.put_magazine(Magazine { ..magazine(1), is_exclusive: true, takes_reprints: true })
  for id in 4..=5 { book.put_piece(story(id)) }
  book.put_piece(Piece { ..story(6), kind: :poem, length: 1, is_shelved: true })
  send(edit book, 2, 2, 10)
  send(edit book, 2, 3, 10, outcome: :rejected(days_ago(1)))
  send(edit book, 3, 1, 10)
  send(edit book, 4, 2, 10, outcome: sold(1))
  send(edit book, 5, 2, 500, outcome: sold(450, published: days_ago(400)))
  tab = open_with(book, address: "/pieces")
  expect [1, 2, 3, 4, 5, 6].map(row => cells(tab, row).join(" | ")) == [
    "Story 1 | Member 1 | Story | 3,000 words | At home | 0 | 4 magazines",
    "Story 2 | Member 1 | Story | 3,000 words | Out | 2 | 1 magazine",
    "Story 3 | Member 2 | Story | 3,000 words | Held exclusively | 1 | nowhere",
    "Story 4 | Member 1 | Story | 3,000 words | Accepted | 1 | nowhere",
    "Story 5 | Member 1 | Story | 3,000 words | Free to reprint | 1 | 1 magazine",
    "Story 6 | Member 1 | Poem | 1 line | In the drawer | 0 | nowhere",
  ]
}
