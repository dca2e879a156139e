import test_tabs { BrowserTab, css, open_tab, role }
import ./browsing {
  add_member, encoded, open_with, open_with_text, overwrite, saved, update, update_packet,
}
import ./rules/examples { days_ago, magazine, send, small_book, story }
import ./rules/pieces { Member }
import ./rules/poets { group }
import ./rules/submissions { Outcome }

with test_tabs

// Eight years of a busy group: 12 members, 80 magazines, 300 pieces and 3,000 submissions.
fn large_book() -> Logbook {
  var large = Logbook()
  for id in 0..12 {
    large.put_member(Member { id: MemberId(id), name: "Member {id}" })
  }

  for id in 0..80 {
    large.put_magazine(Magazine {
      ..magazine(id),
      is_exclusive: id < 8,
      rest_days: 7,
      max_at_once: 3,
    })
  }

  for id in 0..300 { large.put_piece(story(id, author: id % 12)) }
  for number in 0..3000 {
    ago = 3010 - number
    outcome: Outcome = if ago <= 110 { :waiting } else { :rejected(days_ago(ago - number % 97)) }
    send(edit large, number / 10, number % 80, ago, outcome: outcome)
  }

  large
}

test "years of submissions can be browsed and added to" {
  set_time_limit(120s)
  tab = open_with(large_book())
  expect tab.texts(css(".stats dd")) == ["100", "0", "0", "2900"]
  update(tab, "Story 299 at Magazine 38", "Shortlisted…")
  tab.click("Save")
  expect tab.texts(css(".stats dd")) == ["99", "1", "0", "2900"]
  update(tab, "Story 299 at Magazine 39", "Accepted…")
  tab.click("Save")
  expect tab.count(css(".recalls li")) == 9
  for address in ["/pieces", "/magazines", "/magazines/20", "/history", "/group"] {
    tab.visit(address)
  }
}

// The same years for one poet: 300 poems, sent 600 times in packets of five.
fn large_book_of_poems() -> Logbook {
  var large = group()
  for id in 10..90 {
    large.put_magazine(Magazine { ..magazine(id), max_at_once: 1, max_per_packet: 5 })
  }

  for id in 10..310 {
    large.put_piece(Piece { ..story(id), title: "Poem {id}", kind: :poem })
  }

  for number in 0..3000 {
    ago = 3000 - number / 5 * 5
    outcome: Outcome = if ago <= 400 { :waiting } else { :rejected(days_ago(ago - 60)) }
    send(edit large, 10 + number % 300, 10 + number / 5 % 80, ago, outcome: outcome)
  }

  large
}

test "years of packets can be answered and added to" {
  set_time_limit(120s)
  tab = open_with(large_book_of_poems())
  expect tab.count(css(".packet")) == 80
    and tab.texts(css(".stats dd")) == ["400", "0", "0", "2600"]
  update_packet(tab, "Feb 24 to Magazine 49", "Log the reply…")
  tab.type("Reply to Poem 309", "Accepted")
  tab.click("Save")
  expect tab.texts(css(".recalls .masthead")) == ["Magazine 69"]
  tab.click("Back to the desk")
  tab.click("Log a packet")
  tab.type("Writer", "Ann")
  tab.type("Magazine", "Quill")
  for id in 10..15 { tab.click(role(:checkbox, "Poem {id}")) }
  tab.click("Save")
  expect tab.texts(css(".stats dd")) == ["400", "0", "1", "2604"]
  update_packet(tab, "Mar 1 to Quill", "Log the reply…")
  tab.type("Reply to Poem 10", "Shortlisted")
  tab.click("Save")
  expect tab.texts(css(".stats dd")) == ["395", "1", "1", "2608"]
}

// As the page saved it before there were packets: two poems at a magazine that reads two at once.
const older_log = `{"book":{"members":[[1,{"id":1,"name":"Ann"}]],"magazines":[[1,{"id":1,"name":"Quill","contact":"","notes":"","takes_stories":true,"takes_poems":true,"is_exclusive":false,"takes_reprints":false,"max_at_once":2,"periods":[],"is_closed":false,"rights_months":12}]],"pieces":[[1,{"id":1,"author":1,"title":"P1","kind":"poem","length":20,"was_published":false,"is_shelved":false}],[2,{"id":2,"author":1,"title":"P2","kind":"poem","length":20,"was_published":false,"is_shelved":false}]],"submissions":[[1,{"id":1,"piece":1,"magazine":1,"sent":"2027-02-01","outcome":"waiting","inquiries":[],"note":""}],[2,{"id":2,"piece":2,"magazine":1,"sent":"2027-02-01","outcome":"waiting","inquiries":[],"note":""}]]},"is_sample":false}`

test "a log from before there were packets still opens" {
  tab = open_with_text(older_log, address: "/magazines/1")
  expect tab.count(css(".banner")) == 0 and tab.is_visible("2 from each writer")
  tab.visit("/")
  expect tab.texts(css(".pending .title")) == ["P1", "P2"]
}

test "Undo in a tab whose save failed doesn't erase what another tab has saved since" {
  first = open_with(small_book(), address: "/group")
  first.set_storage_full(true)
  add_member(first, "Noor")
  first.set_storage_full(false)
  add_member(open_tab("/group"), "Asha")
  first.click("Undo")
  expect saved(first).members.values().map(it => it.name) == ["Member 1", "Member 2", "Asha"]
}

type Act = add | add_while_full | miss_a_save | undo | erase_and_undo

fn saved_names(tab: BrowserTab) -> List<Text> {
  saved(tab).members.values().map(it => Text(it.name))
}

fn add_unheard(tab: BrowserTab, id: Int, name: Text) {
  var later = saved(tab)
  later.put_member(Member { id: MemberId(id), name })
  overwrite(tab, encoded(later), is_heard: false)
}

test "whatever two tabs do, Undo takes nothing from the saved log but its own tab's latest change" (
  steps: [(Bool, Act); 8],
) {
  set_time_limit(120s)
  tabs = [open_with(small_book(), address: "/group"), open_tab("/group")]
  var latest: List<Text> = ["", ""]
  for number, (is_first, act) in steps {
    side = if is_first { 0 } else { 1 }
    (tab, name) = (tabs[side], "Writer {number}")
    had = saved_names(tab)
    match act {
      :add | :add_while_full => {
        tab.set_storage_full(act == :add_while_full)
        add_member(tab, name)
        tab.set_storage_full(false)
        latest[side] = name
      }
      :miss_a_save => add_unheard(tab, 100 + number, name)
      :undo => {}
      :erase_and_undo => {
        tab.click("Start an empty log")
        tab.click("Start afresh")
        tab.click(role(:link, "Group"))
      }
    }

    is_undone = act is :undo | :erase_and_undo and tab.is_visible("Undo")
    if is_undone { tab.click("Undo") }
    lost = had.filter(it => not saved_names(tab).has(it))
    expect lost.is_empty() or (is_undone and lost == [latest[side]])
  }
}
