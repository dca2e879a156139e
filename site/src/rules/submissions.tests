import ./examples { date, days_ago, submission, today }

fn sale(published: Date?, rights_months: Months) -> Sale {
  Sale { accepted: date("2025-01-01"), published, rights_months }
}

test "rights return the agreed months after publication, on that very day" {
  terms = sale(date("2026-09-01"), 6)
  expect terms.rights_return() == today
  expect terms.has_rights_back(today) and not terms.has_rights_back(days_ago(1))
}

test "rights return at the end of a month that's too short" {
  expect sale(date("2026-08-31"), 6).rights_return() == date("2027-02-28")
}

test "rights don't return without a publication date, or with one at the end of the calendar" {
  expect not sale(none, 0).has_rights_back(date("9999-12-31"))
  expect not sale(date("9999-12-01"), 1).has_rights_back(date("9999-12-31"))
}

test "a submission is out until it ends, or until today" {
  expect submission(1, 1, 1, 30).days_out(today) == 30
  expect submission(1, 1, 1, 30, outcome: :withdrawn(days_ago(18))).days_out(today) == 12
  expect submission(1, 1, 1, 30).days_out(days_ago(31)) == 0
}
