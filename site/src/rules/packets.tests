import ./examples { date }
import ./poets { heron, post, quill, titles_of }

test "a packet is one writer's poems to one magazine on one day, and a story goes alone" {
  var book = poets.group()
  post(edit book, "A S E", quill, "2027-02-01")
  post(edit book, "B", heron, "2027-02-01")
  post(edit book, "C", quill, "2027-02-02")
  post(edit book, "D S", quill, "2027-02-01", outcome: :rejected(date("2027-02-09")))
  expect group(book, book.submissions.values()).map(it => titles_of(book, it.submissions))
    == ["A D", "S", "E", "B", "C", "S"]
}
