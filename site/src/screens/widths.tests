// Whatever the group types, the screens and forms fit the window.
import test_tabs { BrowserTab, css }
import ../browsing { open_with }
import ../rules/examples { sold }
import ../rules/magazines { Magazine }
import ../rules/poets { heron, post, quill }

with test_tabs

const forms_link = "https://docs.google.com/forms/d/e/1FAIpQLSdK3vQm8ZxT7bWn2RyLp5HcJ9uGfA4sEoVtXiN6qBwMzYkD0g/viewform"

fn is_within(tab: BrowserTab, inner: Str, outer: Str) -> Bool {
  frame = tab.bounding_box(outer)
  tab.bounding_boxes(inner)
    .all(it => it.x >= frame.x - 0.5 and it.x + it.width <= frame.x + frame.width + 0.5)
}

test "a web address doesn't push Withdraw out of the desk's column" {
  set_time_limit(120s)
  contact: Text = each(forms_link, "https://heronreview.submittable.com/submit")
  var book = poets.group(terms: Magazine { ..heron, contact })
  post(edit book, "S", heron, "2027-02-01")
  post(edit book, "S", quill, "2027-02-01", outcome: sold(0))
  tab = open_with(book)
  for width in [1366, 1024, 390, 360] {
    tab.resize(width, 768)
    expect is_within(tab, css(".chore"), css(".desk > :first-child"))
    expect is_within(tab, "Withdraw from Heron", css(".chore"))
    expect not tab.overflows_horizontally(css("html"))
    expect tab.attribute(css(".recalls small a"), "href") == contact
    tab.click("Withdraw from Heron")
    expect tab.value("Letter").starts_with("Dear editors of Heron")
    tab.click("Cancel")
  }
}
