import test_tabs { open_tab }
import ../browsing { open_with, problem, saved }
import ../rules/examples { small_book }

with test_tabs

test "a member's form that was left open doesn't undo another tab's renaming" {
  first = open_with(small_book(), address: "/group")
  second = open_tab("/group")
  for tab in [first, second] { tab.click("Rename Member 1") }
  second.type("Name", "Asha")
  second.click("Save")
  first.click("Save")
  expect problem(first) == ["This was changed in another tab. Cancel, and open it again."]
  expect saved(first).members.values().map(it => it.name) == ["Asha", "Member 2"]
}
