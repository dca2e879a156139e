import ./examples { days_ago, magazine, send, small_book, sold, story, submission, today }

test "a name is taken, whatever its case, but a record can keep its own" {
  var book = small_book()
  expect book.put_member(Member { id: MemberId(3), name: "member 1" }) fails :name_taken
  expect book.put_magazine(Magazine { ..magazine(5), name: "MAGAZINE 2" }) fails :name_taken
  expect book.put_piece(Piece { ..story(4), title: "story 1" }) fails :name_taken
  book.put_piece(Piece { ..story(4, author: 2), title: "Story 1" })
  book.put_piece(story(1))
  book.put_magazine(magazine(2))
  expect book.pieces.size == 4 and book.magazines.size == 4
}

test "a magazine's conditions have to let something in" {
  var book = small_book()
  nothing = Magazine { ..magazine(1), takes_stories: false, takes_poems: false }
  expect book.put_magazine(nothing) fails :takes_nothing
  crossed = Magazine { ..magazine(1), min_words: 101, max_words: 100 }
  expect book.put_magazine(crossed) fails :limits_crossed
  book.put_magazine(Magazine { ..crossed, min_words: 100 })
  book.put_magazine(Magazine { ..crossed, takes_stories: false })
}

test "a piece can't be waiting twice at one magazine" {
  var book = small_book()
  send(edit book, 1, 1, 10)
  expect send(edit book, 1, 1, 5) fails :already_there
  book.put_submission(submission(1, 1, 1, 10, outcome: :rejected(days_ago(7))), today)
  send(edit book, 1, 1, 5)
  expect book.put_submission(submission(1, 1, 1, 10), today) fails :already_there
}

test "dates that can't be right are refused" {
  var book = small_book()
  expect send(edit book, 1, 1, -1) fails :in_the_future
  expect send(edit book, 1, 1, 5, outcome: :rejected(days_ago(-1))) fails :in_the_future
  expect send(edit book, 1, 1, 5, outcome: :rejected(days_ago(6))) fails :dates_out_of_order
  expect send(
    edit book,
    1,
    1,
    5,
    outcome: sold(2, published: days_ago(3)),
  ) fails :dates_out_of_order
  expect send(edit book, 1, 1, 730_000) fails :too_long_ago
  send(edit book, 1, 1, 0, outcome: sold(0, published: days_ago(-90)))
}

test "a member or a magazine stays while it's in use, and a piece takes its submissions along" {
  var book = small_book()
  send(edit book, 3, 1, 10)
  send(edit book, 1, 2, 10)
  expect book.remove_member(MemberId(2)) fails :still_used
  expect book.remove_magazine(MagazineId(1)) fails :still_used
  book.remove_piece(PieceId(3))
  book.remove_member(MemberId(2))
  book.remove_magazine(MagazineId(1))
  expect book.submissions.keys() == [SubmissionId(2)]
  expect send(edit book, 3, 2, 1) fails :gone
  expect book.put_piece(story(3, author: 2)) fails :gone
}

test "a saved log reads back, unless it refers to something that isn't there" {
  var book = small_book()
  send(edit book, 3, 4, 10, outcome: sold(1))
  saved = json.encode(book)
  expect json.try_decode<Logbook>(saved) == book
  expect json.try_decode<Logbook>(saved.replace(`"magazine":4`, `"magazine":9`)) is none
}

test "deleting a submission leaves those that share its day, its piece or its magazine" {
  var book = small_book()
  for (piece, to) in [(1, 1), (1, 2), (2, 1), (3, 3)] { send(edit book, piece, to, 10) }
  kept = book.submissions.values().filter(it => it.id != SubmissionId(1))
  book.remove_submission(SubmissionId(1))
  expect book.submissions.values() == kept and kept.size == 3
}

test "several submissions are put together, or not at all" {
  var book = small_book()
  batch = [submission(1, 1, 1, 10), submission(2, 2, 1, 10), submission(3, 1, 1, 10)]
  expect book.put_submissions(batch, today) fails :already_there
  expect book == small_book()
  book.put_submissions(batch[..2], today)
  expect book.submissions.values() == batch[..2]
}
