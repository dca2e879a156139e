import ./examples { date, period }

test "a period includes its first and last days" {
  spring = [period((3, 15), (5, 10))]
  days = ["2027-03-14", "2027-03-15", "2027-04-01", "2027-05-10", "2027-05-11"]
  expect days.map(day => is_in_season(spring, date(day))) == [false, true, true, true, false]
}

test "a period can run over the new year" {
  winter = [period((11, 1), (2, 29))]
  days = ["2026-10-31", "2026-11-01", "2027-01-08", "2028-02-29", "2027-03-01"]
  expect days.map(day => is_in_season(winter, date(day))) == [false, true, true, true, false]
}

test "a period of one day isn't taken for the whole year" {
  one_day = [period((6, 1), (6, 1))]
  expect is_in_season(one_day, date("2027-06-01")) and not is_in_season(one_day, date("2027-06-02"))
}

test "the next change is the day that it opens, or the first day that it's closed" {
  periods = [period((9, 1), (9, 30)), period((3, 1), (3, 31)), period((4, 1), (4, 15))]
  expect next_change(periods, date("2027-01-08")) == date("2027-03-01")
  expect next_change(periods, date("2027-03-01")) == date("2027-04-16")
  expect next_change(periods, date("2027-10-01")) == date("2028-03-01")
}

test "a magazine that reads all year never changes" {
  expect is_in_season([], date("2027-01-08")) and next_change([], date("2027-01-08")) is none
  expect next_change([period((1, 1), (12, 31))], date("2027-01-08")) is none
}
