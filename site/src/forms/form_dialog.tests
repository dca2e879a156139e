import test_tabs { BrowserTab, css, open_tab, role }
import ../browsing { add_member }

with test_tabs

// Whether each of these is wholly inside the dialog, and that is inside the window.
fn is_in_view(tab: BrowserTab, target: Str, height: Int) -> Bool {
  frame = tab.bounding_box(css("dialog"))
  boxes = tab.bounding_boxes(target)
  not boxes.is_empty()
    and frame.y >= 0.0
    and frame.y + frame.height <= F64(height)
    and boxes.all(it => it.y >= frame.y and it.y + it.height <= frame.y + frame.height)
}

// Each is an address in the sample, and the button there that opens a form.
const forms: List<(Text, Text)> = [
  ("/magazines/1", "Edit"),
  ("/pieces/0", "Edit"),
  ("/group", "Add a member"),
  ("/pieces/0", "Log a submission"),
  ("/pieces/1", "Log a packet"),
  ("/pieces/0", "Withdraw from Lantern & Moth"),
]

test "Save and Cancel are in view on every form, and so is a problem" {
  set_time_limit(120s)
  (width, height) = each((1280, 800), (360, 400))
  tab = open_tab("/")
  tab.resize(width, height)
  for (address, button) in forms {
    tab.visit(address)
    tab.click(button)
    expect is_in_view(tab, css("dialog footer button"), height)
  }

  for item in ["Log the reply…", "Correct the packet…"] {
    tab.visit("/")
    tab.click(css(".packet > button"))
    tab.click(item)
    expect is_in_view(tab, css("dialog footer button"), height)
  }

  tab.visit("/magazines")
  tab.click("Add a magazine")
  expect tab.is_focused("Name")
  tab.click("Save")
  expect is_in_view(tab, css("dialog :is([role=alert], footer button)"), height)
}

test "the last change's notice doesn't cover a long form's buttons" {
  set_time_limit(120s)
  (width, height) = each((1280, 800), (1024, 768), (390, 740))
  tab = open_tab("/group")
  tab.resize(width, height)
  add_member(tab, "Noor")
  tab.click(role(:link, "Magazines"))
  tab.focus("Add a magazine")
  tab.press("enter")
  notice = tab.bounding_box(css(".toast"))
  expect tab.is_visible("Undo") and tab.is_visible("Save")
  expect not tab.bounding_boxes(css("dialog footer button")).any(it => it.overlaps(notice))
}
