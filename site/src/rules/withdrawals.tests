import ./examples { days_ago, magazine, send, small_book, sold, submission, today }
import ./magazines { Magazine }

// The magazines that have to be told about story 1.
fn to_tell(book: Logbook) -> List<Int> { to_withdraw(book, PieceId(1)).map(it => Int(it.magazine)) }

test "an acceptance lists the piece's other open submissions, until each is withdrawn" {
  var book = small_book()
  for to in 1..=3 { send(edit book, 1, to, 30) }
  send(edit book, 1, 4, 30, outcome: :rejected(days_ago(2)))
  send(edit book, 2, 4, 30)
  expect to_tell(book) == []
  book.put_submission(submission(2, 1, 2, 30, outcome: sold(0)), today)
  expect to_tell(book) == [1, 3]
  book.put_submission(submission(1, 1, 1, 30, outcome: :withdrawn(today)), today)
  expect to_tell(book) == [3]
}

test "two acceptances don't list a magazine twice" {
  var book = small_book()
  send(edit book, 1, 1, 30, outcome: sold(2))
  send(edit book, 1, 2, 30, outcome: sold(1))
  send(edit book, 1, 3, 30)
  expect to_tell(book) == [3]
}

test "a reprint is left alone, but not one that was forgotten or sent too soon" {
  var book = small_book()
  send(edit book, 1, 1, 600, outcome: sold(500, published: days_ago(400)))
  send(edit book, 1, 2, 600)
  send(edit book, 1, 3, 36)
  send(edit book, 1, 4, 35)
  expect to_tell(book) == [2, 3]
}

test "what was sent on the day of an acceptance is listed, even if the rights came straight back" {
  var book = small_book()
  send(edit book, 1, 1, 0)
  send(edit book, 1, 2, 0, outcome: sold(0, published: today, months: 0))
  expect to_tell(book) == [1]
}

test "a piece is in breach while it's at an exclusive magazine and at another" {
  var book = small_book()
  send(edit book, 1, 1, 30)
  send(edit book, 1, 2, 30)
  expect in_breach(book, PieceId(1)).is_empty()
  book.put_magazine(Magazine { ..magazine(2), is_exclusive: true })
  expect in_breach(book, PieceId(1)).size == 2
  book.put_submission(submission(1, 1, 1, 30, outcome: :withdrawn(today)), today)
  expect in_breach(book, PieceId(1)).is_empty()
}

test "when a reprint is accepted, the first sale isn't named as a cause" {
  var book = small_book()
  send(edit book, 1, 1, 600, outcome: sold(500, published: days_ago(400)))
  send(edit book, 1, 2, 20, outcome: sold(1))
  send(edit book, 1, 3, 20)
  expect to_tell(book) == [3] and causes(book, PieceId(1)).map(it => Int(it.magazine)) == [2]
}
