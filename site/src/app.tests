import test_tabs { css, open_tab }

with test_tabs

test "the first visit shows the sample group" { expect open_tab("/").count(css(".pending")) == 8 }

test "an address that doesn't exist leads back to the desk" {
  tab = open_tab("/nowhere")
  tab.click("Back to the desk")
  expect tab.texts(css("h1")) == ["The group’s desk"]
}
