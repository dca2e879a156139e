import test_tabs { BrowserTab, css, role }
import ../browsing { begin_packet, chores, open_with, problem, saved, warnings }
import ../rules/examples { today }
import ../rules/magazines { Magazine }
import ../rules/poets { heron, lantern, post, quill, titles_of }

with test_tabs

fn under(tab: BrowserTab, legend: Str) -> List<Text> {
  tab.texts(css("fieldset[aria-label='{legend}'] label"))
}

test "three poems are logged at once, fill the magazine's limits, and go with one Undo" {
  book = poets.group(terms: Magazine { ..quill, max_per_packet: 3, max_at_once: 1 })
  tab = open_with(book)
  begin_packet(tab, "A B C D", "Quill")
  expect warnings(tab) == ["Quill takes 3 poems in a packet, and this one would have 4."]
  tab.click(role(:checkbox, "D"))
  expect warnings(tab) == []
  tab.click("Save")
  expect tab.count(css(".pending")) == 1 and tab.texts(css(".poems .title")) == ["A", "B", "C"]
  expect saved(tab).submissions.values().all(it => it.sent == today and it.magazine == quill.id)
  tab.click(role(:link, "History"))
  expect tab.count(css("tbody tr")) == 3
  tab.click(role(:link, "Magazines"))
  tab.click(role(:link, "Quill"))
  expect tab.texts(css("#candidates .title")) == ["E"]
  tab.click("Undo")
  expect saved(tab) == book
}

test "poems that may go are set apart, and one that may not is named but can be logged" {
  var book = poets.group(terms: Magazine { ..lantern, is_exclusive: true })
  post(edit book, "A", lantern, "2027-02-01")
  post(edit book, "B", heron, "2027-02-01")
  tab = open_with(book)
  begin_packet(tab, "A C", "Lantern")
  expect under(tab, "These may go there") == ["C", "D"]
    and under(tab, "These may not") == ["A", "B"]
  tab.type("Magazine", "Quill")
  expect under(tab, "These may go there") == ["B", "C", "D"]
    and under(tab, "These may not") == ["A"]
  expect warnings(tab) == ["“A”: Lantern is reading it exclusively, so it can’t go anywhere else."]
  tab.click("Log it anyway")
  expect tab.texts(css(".poems .title")) == ["A", "C"]
  expect chores(tab) == ["A is out against the rules"]
}

test "with no number per packet, the ticked poems are counted one by one" {
  var book = poets.group(terms: Magazine { ..quill, max_at_once: 2 })
  post(edit book, "S", quill, "2027-02-01")
  tab = open_with(book)
  begin_packet(tab, "A", "Quill")
  expect warnings(tab) == []
  tab.click(role(:checkbox, "B"))
  expect warnings(tab) == ["Quill reads 2 pieces at once from a writer, and would have 3."]
}

test "a packet that's empty, or has a poem that's already there, saves nothing" {
  var book = poets.group()
  post(edit book, "C", quill, "2027-02-01")
  tab = open_with(book)
  begin_packet(tab, "", "Quill")
  tab.click("Save")
  expect problem(tab) == ["Tick the poems that are in the packet."]
  for title in ["A", "C"] { tab.click(role(:checkbox, title)) }
  tab.click("Log it anyway")
  expect problem(tab) == ["One of these poems is already waiting at that magazine."]
  expect saved(tab) == book
}

test "a poem's page starts a packet with it, and another writer's ticks aren't saved" {
  tab = open_with(poets.group(), address: "/pieces/2")
  tab.click("Log a packet")
  expect under(tab, "Poems") == ["A", "B", "C", "D"] and tab.is_checked(role(:checkbox, "B"))
  tab.type("Writer", "Ben")
  tab.type("Magazine", "Heron")
  tab.click(role(:checkbox, "E"))
  tab.click("Save")
  expect titles_of(saved(tab), saved(tab).submissions.values()) == "E"
}
