import ./examples { date, send, small_book, sold }

test "of two sales, the one whose rights return last counts, and an undated one is last of all" {
  var book = small_book()
  send(edit book, 1, 1, 400, outcome: sold(390, published: date("2026-06-01"), months: 24))
  send(edit book, 1, 2, 400, outcome: sold(380, published: date("2026-09-01"), months: 12))
  send(edit book, 2, 1, 400, outcome: sold(390))
  send(edit book, 2, 2, 400, outcome: sold(390, published: date("2026-06-01")))
  send(edit book, 3, 3, 400, outcome: sold(390, published: date("2026-06-01"), months: 1))
  expect all(book).map(it => (Int(it.piece.id), it.back))
    == [(3, date("2026-07-01")), (1, date("2028-06-01")), (2, none)]
}
