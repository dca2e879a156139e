import test_tabs { css }
import ../browsing { add_member, open_with, problem, saved }
import ../rules/examples { some_history }

with test_tabs

test "each member's record is their own" {
  tab = open_with(some_history(), address: "/group")
  expect tab.texts(css(".member small"))
    == ["2 pieces · 1 out · 1 accepted · 2 rejected", "1 piece · 1 out · 0 accepted · 0 rejected"]
}

test "a member can be added, renamed, and removed while they have no pieces" {
  tab = open_with(some_history(), address: "/group")
  add_member(tab, "Noor")
  tab.click("Rename Noor")
  tab.type("Name", "member 1")
  tab.click("Save")
  expect problem(tab) == ["That name is already in the log."]
  tab.type("Name", "Asha")
  tab.click("Save")
  expect tab.texts(css(".member .title")) == ["Asha", "Member 1", "Member 2"]
  expect not tab.is_visible("Remove Member 1")
  tab.click("Remove Asha")
  expect saved(tab) == some_history()
}
