import test_tabs { css, open_tab, role, wait }
import ./browsing { addresses, update }

with test_tabs

test "the first visit shows the sample group" {
  tab = open_tab("/")
  expect tab.count(css(".pending")) == 9
  expect tab.texts(css(".poems .title")) == ["First Frost", "Windfall Pears", "The Orchard Ladder"]
  expect tab.texts(css(".pending:has(.badge) :is(.title, .badge)"))
    == ["The Borrowed Dog", "Shortlisted Feb 15"]
  expect tab.count(css("#ready li")) == 6 and tab.is_visible("And 1 more")
}

test "README.md's example runs as it's shown, whatever the day" {
  set_time_limit(120s)

  // These lead to March 1, December 31, January 1 and a February 29.
  wait(24h * each(0, 305, 306, 365))
  tab = open_tab("/")
  tab.click("Start your own log")
  tab.click("Start afresh")
  for name in ["Quill", "Heron"] {
    tab.click("Add a magazine")
    tab.type("Name", name)
    tab.click("Save")
  }

  tab.click("Add a piece")
  tab.type("Title", "Frost")
  tab.type("Writer", "Ann")
  tab.type("Length in words", "900")
  tab.click("Save")
  expect tab.texts(css("#free :is(h2, .masthead)")) == ["Where it may go today", "Quill", "Heron"]
  for name in ["Quill", "Heron"] {
    tab.click("Log Frost as sent to {name}")
    tab.click("Save")
  }

  tab.click(role(:link, "Desk"))
  expect tab.texts(css("#out-now :is(h2, .masthead)")) == ["Out now", "Quill", "Heron"]
  update(tab, "Frost at Quill", "Accepted…")
  tab.click("Save")
  expect tab.texts(css(".chore p"))
    == ["Quill said yes to Ann. Now withdraw it from 1 other magazine."]
  tab.click("Withdraw from Heron")
  expect tab.value("Letter").starts_with("Dear editors of Heron,\n\nI’m writing to withdraw")
  tab.click("Log the withdrawal")
  expect tab.is_visible("No other magazine is reading it, so there’s nobody to tell.")
}

test "an address that doesn't exist leads back to the desk" {
  tab = open_tab("/nowhere")
  tab.click("Back to the desk")
  expect tab.texts(css("h1")) == ["The group’s desk"]
}

const sample_screens = addresses([0, 5], 4)

test "every screen fits a phone" {
  set_time_limit(120s)
  tab = open_tab("/")
  tab.resize(360, 740)
  for address in sample_screens {
    tab.visit(address)
    expect not tab.overflows_horizontally(css("html"))
  }
}

test "no screen breaks under random use" {
  set_time_limit(300s)
  for address in sample_screens { open_tab(address, browser: address).run_random_steps(30) }
}
