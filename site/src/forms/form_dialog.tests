import json
import test_tabs { open_tab }
import ../browsing { open_with, problem, saved }
import ../rules/examples { small_book }
import ../store { Saved }

with test_tabs

test "a member's form that was left open doesn't undo another tab's renaming" {
  first = open_with(small_book(), address: "/group")
  second = open_tab("/group")
  for tab in [first, second] { tab.click("Rename Member 1") }
  second.type("Name", "Asha")
  second.click("Save")
  first.click("Save")
  expect problem(first) == ["This was changed in another tab. Cancel, and open it again."]
  expect saved(first).members.values().map(it => it.name) == ["Asha", "Member 2"]
}

test "a piece stays with its writer, who was renamed while its form was open" {
  first = open_with(small_book(), address: "/pieces/1")
  second = open_tab("/group")
  first.click("Edit")
  second.click("Rename Member 1")
  second.type("Name", "Asha")
  second.click("Save")
  first.type("Title", "Frost")
  first.click("Save")
  expect saved(first).members.size == 2
  expect first.is_visible("Frost") and first.is_visible("Asha · Story, 3,000 words")
}
