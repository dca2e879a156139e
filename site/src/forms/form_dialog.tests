import json
import test_tabs { BrowserTab, css, open_tab, role }
import ../browsing { add_member, encoded, open_with, overwrite, saved, update }
import ../rules/examples { magazine, send, small_book, sold, story, submission, today }
import ../rules/logbook { Logbook }
import ../rules/magazines { Magazine, MagazineId }
import ../rules/pieces { Member, MemberId, Piece, PieceId }
import ../store { Saved }

with test_tabs

type Form = member | magazine | piece | submission

type Meanwhile =
  | rename_writer
  | swap_names
  | repeat_name
  | change_terms
  | shelve
  | accept
  | delete_all

// The log as another tab saves it. Only a file that was edited by hand can repeat a name.
fn saved_meanwhile(take book: Logbook, meanwhile: Meanwhile) -> Text {
  match meanwhile {
    :rename_writer => book.put_member(Member { id: MemberId(2), name: "Asha" })
    :swap_names => {
      book.put_member(Member { id: MemberId(2), name: "Asha" })
      book.put_member(Member { id: MemberId(1), name: "Member 2" })
    }
    :repeat_name => return encoded(book).replace("Member 1", "Member 2")
    :change_terms => book.put_magazine(Magazine { ..magazine(1), is_exclusive: true })
    :shelve => book.put_piece(Piece { ..story(3, author: 2), is_shelved: true })
    :accept => book.put_submission(submission(1, 3, 1, 10, outcome: sold(1)), today)
    :delete_all => {
      book.remove_piece(PieceId(3))
      book.remove_member(MemberId(2))
      book.remove_magazine(MagazineId(1))
    }
  }

  encoded(book)
}

test "saving a form untouched changes nothing, whatever has been saved since it opened" {
  set_time_limit(120s)
  var book = small_book()
  send(edit book, 3, 1, 10)
  tab = open_with(book, address: "/pieces/3")
  match each(Form.all) {
    :member => {
      tab.visit("/group")
      tab.click("Rename Member 2")
    }
    :magazine => {
      tab.visit("/magazines/1")
      tab.click("Edit")
    }
    :piece => tab.click("Edit")
    :submission => update(tab, "Story 3 at Magazine 1", "Edit…")
  }

  later = saved_meanwhile(book, each(Meanwhile.all))
  overwrite(tab, later, is_heard: each(true, false))
  tab.click("Save")
  expect saved(tab) == json.decode<Saved>(later).book
}

// Whether each of these is wholly inside the dialog, and that is inside the window.
fn is_in_view(tab: BrowserTab, target: Str, height: Int) -> Bool {
  frame = tab.bounding_box(css("dialog"))
  boxes = tab.bounding_boxes(target)
  not boxes.is_empty()
    and frame.y >= 0.0
    and frame.y + frame.height <= F64(height)
    and boxes.all(it => it.y >= frame.y and it.y + it.height <= frame.y + frame.height)
}

// Each is an address in the sample, and the button there that opens a form.
const forms: List<(Text, Text)> = [
  ("/magazines/1", "Edit"),
  ("/pieces/0", "Edit"),
  ("/group", "Add a member"),
  ("/pieces/0", "Log a submission"),
  ("/pieces/1", "Log a packet"),
  ("/pieces/0", "Withdraw from Lantern & Moth"),
]

test "Save and Cancel are in view on every form, and so is a problem" {
  set_time_limit(120s)
  (width, height) = each((1280, 800), (360, 400))
  tab = open_tab("/")
  tab.resize(width, height)
  for (address, button) in forms {
    tab.visit(address)
    tab.click(button)
    expect is_in_view(tab, css("dialog footer button"), height)
  }

  for item in ["Log the reply…", "Correct the packet…"] {
    tab.visit("/")
    tab.click(css(".packet > button"))
    tab.click(item)
    expect is_in_view(tab, css("dialog footer button"), height)
  }

  tab.visit("/magazines")
  tab.click("Add a magazine")
  expect tab.is_focused("Name")
  tab.click("Save")
  expect is_in_view(tab, css("dialog :is([role=alert], footer button)"), height)
}

test "the last change's notice doesn't cover a long form's buttons" {
  set_time_limit(120s)
  (width, height) = each((1280, 800), (1024, 768), (390, 740))
  tab = open_tab("/group")
  tab.resize(width, height)
  add_member(tab, "Noor")
  tab.click(role(:link, "Magazines"))
  tab.focus("Add a magazine")
  tab.press("enter")
  notice = tab.bounding_box(css(".toast"))
  expect tab.is_visible("Undo") and tab.is_visible("Save")
  expect not tab.bounding_boxes(css("dialog footer button")).any(it => it.overlaps(notice))
}
