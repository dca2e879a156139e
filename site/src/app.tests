import test_tabs { css, open_tab }
import ./browsing { addresses }

with test_tabs

test "the first visit shows the sample group" {
  tab = open_tab("/")
  expect tab.count(css(".pending")) == 9
  expect tab.texts(css(".poems .title")) == ["First Frost", "Windfall Pears", "The Orchard Ladder"]
  expect tab.texts(css(".pending:has(.badge) :is(.title, .badge)"))
    == ["The Borrowed Dog", "Shortlisted Feb 15"]
  expect tab.count(css("#ready li")) == 6 and tab.is_visible("And 1 more")
}

test "an address that doesn't exist leads back to the desk" {
  tab = open_tab("/nowhere")
  tab.click("Back to the desk")
  expect tab.texts(css("h1")) == ["The group’s desk"]
}

const sample_screens = addresses([0, 5], 4)

test "every screen fits a phone" {
  set_time_limit(120s)
  tab = open_tab("/")
  tab.resize(360, 740)
  for address in sample_screens {
    tab.visit(address)
    expect not tab.overflows_horizontally(css("html"))
  }
}

test "no screen breaks under random use" {
  set_time_limit(300s)
  for address in sample_screens { open_tab(address, browser: address).run_random_steps(30) }
}
