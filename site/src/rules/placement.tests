import ./examples { days_ago, magazine, period, send, small_book, sold, story, today }
import ./pieces { PieceId }
import ./poets { post, quill }

fn free_for(book: Logbook, piece: Int) -> List<Int> {
  suggestions(book, story(piece), today).map(it => Int(it.id))
}

fn in_the_way(book: Logbook, piece: Piece, terms: Magazine) -> List<Obstacle> {
  Situation(book, piece).obstacles(terms, today)
}

fn with_exclusive_first() -> Logbook {
  var book = small_book()
  book.put_magazine(Magazine { ..magazine(1), is_exclusive: true })
  book
}

test "a piece that's out elsewhere isn't suggested to an exclusive magazine until it's back" {
  var book = with_exclusive_first()
  expect free_for(book, 1) == [1, 2, 3, 4]
  send(edit book, 1, 2, 10)
  send(edit book, 2, 2, 10, outcome: :withdrawn(today))
  expect free_for(book, 1) == [3, 4]
  expect free_for(book, 2) == [1, 3, 4]
}

test "an exclusive magazine holds a piece until it answers, and holds no other" {
  var book = with_exclusive_first()
  send(edit book, 1, 1, 400)
  expect free_for(book, 1) == [] and free_for(book, 2) == [1, 2, 3, 4]
  send(edit book, 2, 1, 10, outcome: :rejected(today))
  expect free_for(book, 2) == [2, 3, 4]
}

test "a magazine that turns exclusive holds what it already has" {
  var book = small_book()
  send(edit book, 1, 1, 10)
  book.put_magazine(Magazine { ..magazine(1), is_exclusive: true })
  expect free_for(book, 1) == []
}

test "an accepted piece goes out again as a reprint, once its rights are back" {
  var book = small_book()
  book.put_magazine(Magazine { ..magazine(4), takes_reprints: true })
  send(edit book, 1, 1, 500, outcome: sold(450))
  send(edit book, 2, 1, 500, outcome: sold(450, published: days_ago(364)))
  send(edit book, 3, 1, 500, outcome: sold(450, published: days_ago(365)))
  expect [free_for(book, 1), free_for(book, 2), free_for(book, 3)] == [[], [], [4]]
}

test "a shelved piece goes nowhere, and one that was on a blog is a reprint" {
  expect suggestions(small_book(), Piece { ..story(1), is_shelved: true }, today).is_empty()
  blogged = Piece { ..story(1), was_published: true }
  expect in_the_way(small_book(), blogged, magazine(1)) == [:no_reprints]
}

test "a length may be exactly at a limit, and each kind has its own limits" {
  book = small_book()
  terms = Magazine { ..magazine(1), min_words: 100, max_words: 3000, max_lines: 40 }
  poem = Piece { ..story(1), kind: :poem, length: 40 }
  expect in_the_way(book, story(1), terms) == [] and in_the_way(book, poem, terms) == []
  expect in_the_way(book, Piece { ..story(1), length: 100 }, terms) == []
  expect in_the_way(book, Piece { ..story(1), length: 99 }, terms) == [:too_short(100)]
  expect in_the_way(book, Piece { ..story(1), length: 3001 }, terms) == [:too_long(3000)]
  expect in_the_way(book, Piece { ..poem, length: 41 }, terms) == [:too_long(40)]
  expect in_the_way(book, poem, Magazine { ..terms, takes_poems: false }) == [:wrong_kind]
  expect in_the_way(book, story(1), Magazine { ..terms, takes_stories: false }) == [:wrong_kind]
}

test "a magazine has to be reading today" {
  spring = Magazine { ..magazine(1), periods: [period((3, 2), (5, 31))] }
  expect in_the_way(small_book(), story(1), spring) == [:out_of_season]
  expect in_the_way(small_book(), story(1), Magazine { ..magazine(1), is_closed: true })
    == [:closed]
}

test "a limit on pieces at once counts only that writer's open ones at that magazine" {
  var book = small_book()
  terms = Magazine { ..magazine(1), max_at_once: 1 }
  send(edit book, 3, 1, 10)
  send(edit book, 2, 2, 10)
  send(edit book, 2, 1, 20, outcome: :withdrawn(days_ago(15)))
  expect in_the_way(book, story(1), terms) == []
  send(edit book, 2, 1, 10)
  expect in_the_way(book, story(1), terms) == [:queue_full(1, 1)]
}

test "the wait after a rejection runs from that writer's latest one" {
  var book = small_book()
  send(edit book, 2, 1, 20, outcome: :rejected(days_ago(7)))
  send(edit book, 2, 1, 90, outcome: :rejected(days_ago(60)))
  send(edit book, 3, 1, 20, outcome: :rejected(today))
  send(edit book, 2, 2, 20, outcome: :rejected(today))
  expect in_the_way(book, story(1), Magazine { ..magazine(1), rest_days: 8 }) == [:resting(1)]
  expect in_the_way(book, story(1), Magazine { ..magazine(1), rest_days: 7 }) == []
}

// The titles that are suggested to Quill.
fn for_quill(book: Logbook) -> Text {
  free = book.pieces.values()
    .filter(piece => suggestions(book, piece, today).any(it => it.id == quill.id))
  free.map(it => Text(it.title)).join(" ")
}

test "a packet counts as one piece at once only where the magazine gives a number per packet" {
  max_per_packet: Count? = each(none, 5)
  var book = poets.group(terms: Magazine { ..quill, max_at_once: 2, max_per_packet })
  post(edit book, "A B C", quill, "2027-02-01")
  expect for_quill(book) == if max_per_packet is none { "E" } else { "D E S" }
}

test "a poem may join today's packet until it's full, even of poems that have been closed" {
  terms = Magazine { ..quill, max_at_once: 1, max_per_packet: 3 }
  var book = poets.group(terms: terms)
  post(edit book, "A B", quill, "{today}")
  expect for_quill(book) == "C D E"
  post(edit book, "C", quill, "{today}", outcome: :withdrawn(today))
  expect for_quill(book) == "E"
  expect in_the_way(book, poets.piece("D"), terms) == [:packet_full(3)]
  expect in_the_way(book, poets.piece("S"), terms) == [:queue_full(1, 1)]
}

test "an earlier packet keeps its place while any poem is waiting" {
  var book = poets.group(terms: Magazine { ..quill, max_at_once: 1, max_per_packet: 3 })
  post(edit book, "A", quill, "2027-02-28", outcome: :rejected(today))
  expect for_quill(book) == "B C D E S"
  post(edit book, "B", quill, "2027-02-28")
  expect for_quill(book) == "E"

  // The writer is now over the limit, and isn't led to add to that.
  post(edit book, "C", quill, "{today}")
  expect for_quill(book) == "E"
  expect in_the_way(book, poets.piece("D"), Magazine { ..quill, max_at_once: 1, max_per_packet: 3 })
    == [:queue_full(2, 1)]
}
